// Decides which earlier test verdicts still stand after a change, from what each test read, listed
// or looked for and failed to find.

pub module

import ./src/names

pub type Name = names.Name
