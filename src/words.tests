const header = "page,x0,top,x1,bottom,text\n"

test "a word keeps its text and its position" {
  [word] = read("{header}2,10,20.5,40,30,\" 1,200 \"\n") else panic("there's one word")
  expect word.text == " 1,200 " and word.page == 2
  expect word.bounds == Bounds { left: 10.0, top: 20.5, right: 40.0, bottom: 30.0 }
}

test "columns are found by name, and the page may be left out" {
  [word] = read("text,font,bottom,top,x1,x0\nFire,Times,4,3,2,1\n") else panic("there's one word")
  expect word.text == "Fire" and word.page == 1
  expect word.bounds == Bounds { left: 1.0, top: 3.0, right: 2.0, bottom: 4.0 }
}

test "a position that can't be on a page is refused, with its line" {
  position = each("9,0,1,1", "0,9,1,1", "NaN,0,1,1", "0,0,inf,1", "0,0,1e300,1", ",0,1,1")
  expect read("{header}1,0,0,1,1,a\n1,{position},b\n") fails csv.RecordError { line: 3, .. }
}

test "the input's own marks replace the printed ones" {
  rows = "x0,top,x1,bottom,text,subtotal\n0,0,1,1,TOTAL:,\n0,0,1,1,Sum,"
  expect read(rows).map(word => word.is_mark) == [true, false]
  expect read("{rows}{each("true", "TRUE", "1", "yes")}").map(word => word.is_mark) == [false, true]
}

test "the printed marks are Total and Subtotal, and no word that only looks like them" {
  stem = each("Total", "TOTAL", "Subtotal", "SubTotal", "sub-total")
  expect is_printed_mark("{stem}{each("", "s", ":", "S:", ": ")}")
  expect not is_printed_mark(each("Totally", "Sub", "Sum", "Tota", "Teetotal", ":", ""))
}

table Trailer | text: Str {
  dot         | "."
  ellipsis    | "…"
  raised_dot  | "·"
  underline   | "_"
  colon       | ":"
  star        | "*"
  space       | " "
  hard_space  | "\u{a0}"
}

test "leaders, stars and spaces after a word don't change whether it's a mark" (
  after: List<Trailer>,
) {
  ending = after.map(trailer => trailer.text).join("")
  expect is_printed_mark("{each("Total", "SUB-TOTALS")}{ending}")
  expect not is_printed_mark("{each("Totally", "Pay", "")}{ending}")
}

// `resembles` is the optional column that a volunteer could mean by the name.
table ExtraColumn | heading: Str  | resembles: Str {
  page            | "page"        | "page"
  capital_page    | "Page"        | "page"
  page_number     | "page_number" | "page"
  spaced_page     | " page"       | "page"
  within_page     | "PDFPAGENO"   | "page"
  subtotal        | "subtotal"    | "subtotal"
  capital_mark    | "SubTotal"    | "subtotal"
  is_subtotal     | "is_subtotal" | "subtotal"
  font            | "font"        | ""
  total           | "total"       | ""
}

type ExtraColumns = List<ExtraColumn> where it.size <= 4

test "pages and marks are never lost for their column's name" (drawn: ExtraColumns) {
  extras = Set.of(drawn).keys()
  names = extras.map(extra => "{extra.heading},").join("")
  input = "{names}x0,top,x1,bottom,text\n{"1,".repeat(extras.size)}0,0,1,1,Sum"
  complaint: Text? = {
    _ = read(input)
    none
  } catch e {
    "{e}"
  }

  lost = [ExtraColumn.page, ExtraColumn.subtotal].filter_map(wanted => {
    if extras.has(wanted) { return none }
    found = try extras.first_where(extra => extra.resembles == wanted.heading)
    "rename the column \"{found.heading}\" to \"{wanted.heading}\""
  })

  expect complaint == lost.first()
}
