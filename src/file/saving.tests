import ../samples { bale }
import ../wool { Bale, LotNumber }
import ./reading { Layout, header, laid_out, read_text }

test "a saved file gains a first column and loses its blank rows, and keeps all other text" {
  text = ",,\nBale, Brand ,weight,micron,shed,declarations,\n"
    + "007,MA\u{304}ORI,100.0, 18.20, \"bay 2, east\" ,\"6\"\" wire;;\",\n"
    + "\n \u{200b},,\n"
    + "2,\"A\",100,,=1+1,, "
  expect with_lots(text, [1000, none])
    == "lot,Bale, Brand ,weight,micron,shed,declarations,\n"
      + "1000,007,MA\u{304}ORI,100.0, 18.20,\"bay 2, east\",\"6\"\" wire;;\",\n"
      + ",2,A,100,,=1+1,, \n"
  expect with_lots(header, []) == "lot,{header}"
}

test "a lot column that's already there keeps its place and its heading" {
  expect with_lots("bale, LOT,brand\n1,007,A\n2,3,A\n3,,A\n", [7, none, 8])
    == "bale, LOT,brand\n1,7,A\n2,,A\n3,8,A\n"
}

test "a saved file keeps a spreadsheet's byte-order mark and line endings" {
  expect with_lots("\u{feff}bale,brand\r\n1,A\r\n", [1]) == "\u{feff}lot,bale,brand\r\n1,1,A\r\n"
}

test "a saved file reads back as the same bales, with their lots" (
  layouts: [Layout; 3],
  lots: [LotNumber?; 2],
  note: Text,
) {
  one_line = note.replace("\n", "").replace("\r", "").replace("\"", "\"\"")
  var text = ""
  for at, row in [header.trim(), "1,A,100,18,twine", "2,A,100,,"] {
    if layouts[at].blank_cells is some(count) { text.add(laid_out(",".repeat(count), layouts[at])) }
    text.add(if at == 0 { "shed," } else { "\"{one_line}\"," })
    text.add(laid_out(row, layouts[at]))
  }

  saved = with_lots(text, lots.map(lot => lot.map(number => Int(number))))
  expect read_text(saved, :published)
    == [bale(18, declared: "twine", lot: lots[0]), bale(none, id: "2", lot: lots[1])]
  expect csv.rows(saved, ',')[2][1] == note.replace("\n", "").replace("\r", "")
}
