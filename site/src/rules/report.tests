fn refusal(text: Str) -> Text {
  _ = read_report(text) catch bad { return bad.reason }
  "none"
}

test "commas, tabs and semicolons all separate cells, and a heading is skipped" {
  report =
    "Size,Ratio,Sessions\r\n390x844, 3, 1200\r\n\r\nLaptop\t1536\t1.25\t2,500\nPixel;412;2,625;7\n"
  expect read_report(report) == [
    Screen { name: "390 at 3×", width: 390, density: 3000, visits: 1200 },
    Screen { name: "Laptop", width: 1536, density: 1250, visits: 2500 },
    Screen { name: "Pixel", width: 412, density: 2625, visits: 7 },
  ]
}

test "a quoted cell can hold a comma" {
  expect read_report(`"iPad, sideways",1180,2,"1,200"`)
    == [Screen { name: "iPad, sideways", width: 1180, density: 2000, visits: 1200 }]
}

test "a name can have an inch mark" {
  for line in [`27" iMac, 2560, 2, 300`, "27\" iMac\t2560\t2\t300", `"27"" iMac",2560,2,300`] {
    expect read_report(line)
      == [Screen { name: `27" iMac`, width: 2560, density: 2000, visits: 300 }]
  }
}

test "a quoted cell can have spaces around it" {
  expect read_report(`390, 3, "1,200"` + "\n" + `"Pixel, big" , 412, 2.625, "900"`) == [
    Screen { name: "390 at 3×", width: 390, density: 3000, visits: 1200 },
    Screen { name: "Pixel, big", width: 412, density: 2625, visits: 900 },
  ]
}

test "a quoted name can hold a semicolon or a tab, whatever separates the cells" {
  for name in ["Pixel; big", "Pixel\tbig"] {
    expect read_report("\"{name}\",412,2.625,900")
      == [Screen { name, width: 412, density: 2625, visits: 900 }]
  }
}

expect refusal("") == "There are no screens here yet."
expect refusal("390,3,1\n\n390,3") == "Line 3: It needs a width, a density and a number of visits."
expect refusal("390,3,1\nTotal,,").starts_with("Line 2: A screen's width")
expect refusal("390,9,1").starts_with("Line 1: A density")
expect refusal("390,3,1,200").starts_with("Line 1: A screen's width")
expect refusal(`"390,3,1`) == "Line 1: Its quotation marks don't pair up."
expect refusal("390,3,1\n".repeat(200)) == "none"
expect refusal("390,3,1\n".repeat(201)) == "That's 201 screens, and the most is 200."

test "no text makes it panic" (text: Text) { _ = refusal(text) }
