test "a folder is marked as told once, and only after a key, unless it was there at the start" {
  var kept = KeptFolders.new(["other-1"])
  kept.add("other-2")
  expect kept.take_seen() == ["other-1"]
  kept.notice_key()
  kept.add("other-3")
  expect kept.take_seen() == ["other-2"]
  expect kept.take_seen().is_empty()
  expect kept.names() == ["other-1", "other-2", "other-3"]
  expect kept.names_from_this_run() == ["other-2", "other-3"]
}
