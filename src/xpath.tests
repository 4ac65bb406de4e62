test "a label's id runs to the last bracket, whatever is in it" {
  expect itext_argument(each(`jr:itext('a')b')`, ` jr:itext( "a')b" )`, `jr:itext(a')b)`)) == "a')b"
  expect itext_argument("label") is none
}

test "a list's id ends before its filter" {
  start = each(`instance('walls')`, `instance( "walls" )`, "instance(walls)")
  expect instance_id("{start}/root/item[selected(x, 'y')]") == "walls"
  expect instance_id(`instance('walls (old)')/root/item`) == "walls (old)"
  expect instance_id("/data/member") is none
}
