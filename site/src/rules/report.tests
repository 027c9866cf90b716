fn refusal(text: Str) -> Text {
  _ = read_report(text) catch bad { return bad.reason }
  "none"
}

test "commas, tabs and semicolons all separate cells, and a heading is skipped" {
  report =
    "Size,Ratio,Sessions\r\n390x844, 3, 1200\r\n\r\nLaptop\t1536\t1.25\t2,500\nPixel;412;2,625;7\n"
  expect read_report(report) == [
    Screen { name: "390 at 3×", width: 390, density: 3000, visits: 1200 },
    Screen { name: "Laptop", width: 1536, density: 1250, visits: 2500 },
    Screen { name: "Pixel", width: 412, density: 2625, visits: 7 },
  ]
}

test "a quoted cell can hold a comma" {
  expect read_report(`"iPad, sideways",1180,2,"1,200"`)
    == [Screen { name: "iPad, sideways", width: 1180, density: 2000, visits: 1200 }]
}

expect refusal("") == "There are no screens here yet."
expect refusal("390,3,1\n\n390,3") == "Line 3: It needs a width, a density and a number of visits."
expect refusal("390,3,1\nTotal,,").starts_with("Line 2: A screen's width")
expect refusal("390,9,1").starts_with("Line 1: A density")
expect refusal("390,3,1,200").starts_with("Line 1: A screen's width")
expect refusal(`"390,3,1`) == "Line 1: Its quotation marks don't pair up."
expect refusal("390,3,1\n".repeat(200)) == "none"
expect refusal("390,3,1\n".repeat(201)) == "That's 201 screens, and the most is 200."

test "no text makes it panic" (text: Text) { _ = refusal(text) }
