import ./patch { Patch }

test "a map has its columns lettered, its rows numbered and its key beside it" {
  var land = Land.filled(Patch { grass: 50 })
  land.set(Spot { column: 1, row: 0 }, Patch { crowns: 50 })
  lines = forest_map(land)
  expect lines.size == 15
  expect lines[0] == "    A B C D E F G H I J K L M N O P Q R S T U V W X"
  expect lines[1] == `  1 " ^ " " " " " " " " " " " " " " " " " " " " " "   ^ open pines`
  expect lines.all(line => line.size <= 80)
}
