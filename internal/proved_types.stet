// The types that the generic code is proved for. Nothing here makes a claim of its own.
//
// A generic function is only proved for the types and closures that its callers give it. Nothing
// calls these functions, so a function that one of them takes stands for any function at all.

part of proved

// These names are Ints and Texts, so there may be any number of views.
pub fn with_int_keys(calls: [Call<Int, Int>], key_of: fn(Int, Int) -> Int?) {
  _ = after_calls(calls, key_of)
}

pub fn with_float_keys(calls: [Call<Text, Int>], key_of: fn(Int, Text) -> F64?) {
  _ = after_calls(calls, key_of)
}

pub fn with_tuple_keys(calls: [Call<Text, Text>], key_of: fn(Text, Text) -> (Int, Text)?) {
  _ = after_calls(calls, key_of)
}

pub fn with_floats_in_tuple_keys(calls: [Call<Int, Int>], key_of: fn(Int, Int) -> (Int, F64)?) {
  _ = after_calls(calls, key_of)
}

// A name may have a float in it, and then it needn't equal itself.
pub fn with_float_names(edit list: LiveList<Int, F64, Int>, added: F64, removed: F64) {
  list.set_view(added, (_, item) => item)
  list.remove_view(removed)
}

// An importer proves the claims again for its own key_of. They have to allow one that does sums,
// whose results a proof doesn't take to fit in an Int.
pub fn with_computed_keys(edit list: LiveList<Int, Int, Int>, call: Call<Int, Int>) {
  make_call(edit list, call, (_, item) => if item < 0 { none } else { -item })
}

pub fn with_int_entries(
  edit list: LiveList<Text, Int, Int>,
  name: Int,
  made: Edit<Text>,
  key_of: fn(Int, Text) -> Int?,
  owned: fn(Text) -> Int,
  new_entry: Int,
) {
  _ = entries_after_edit(edit list, name, made, key_of, owned, new_entry)
}

pub fn with_text_entries(
  edit list: LiveList<Text, Int, Int>,
  name: Int,
  made: Edit<Text>,
  key_of: fn(Int, Text) -> Int?,
  owned: fn(Text) -> Text,
  new_entry: Text,
) {
  _ = entries_after_edit(edit list, name, made, key_of, owned, new_entry)
}

pub fn with_any_change(change: Change, edit screen: List<Int>, entry_for: fn(Int) -> Int) {
  change.replay(edit screen, entry_for)
}

pub fn with_any_report(report: Report, edit screen: List<Int>, entry_for: fn(Int) -> Int) {
  report.replay(edit screen, entry_for)
}
