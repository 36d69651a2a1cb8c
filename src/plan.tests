const two_doorways = "doorway x a b open\ndoorway y b c closed\n"

test "a plan's rooms are the ones that its doorways name" {
  plan = parse("# a comment\n\ndoorway x a b archway  # another\r\ndoorway y c b closed")
  expect plan.rooms.value == ["a", "b", "c"]
  expect plan.map_lines() == "map x a b archway\nmap y c b closed\n"
}

test "a line that isn't a doorway is refused by its number" {
  line = each("door z a c open", "doorway z a c", "doorway z a c ajar", "doorway z a C open")
  expect parse(two_doorways + line) fails :bad_line(3)
}

test "a plan may have 2,000 doorways, besides its comments and blank lines, and no more" {
  row = List.filled_by(2_000, n => "doorway d{n + 1} r{n} r{n + 1} open\n\n# a comment\n").join("")
  expect parse(row).doorways.size == 2_000
  expect parse(row + "doorway d2001 r2000 r2001 open") fails :too_many_doorways
}

expect parse(two_doorways + "doorway x a c open") fails :name_in_use(3)
expect parse(two_doorways + "doorway here a c open") fails :name_in_use(3)
expect parse(two_doorways + "doorway z c c open") fails :leads_nowhere(3)
expect parse(two_doorways + "doorway z d e open") fails :cut_off("d")
expect parse(each("", "doorway x a b open")) fails :too_few_rooms
expect built_in().rooms.size == 12
