// A list with filtered and sorted views that follow its edits.

pub module
