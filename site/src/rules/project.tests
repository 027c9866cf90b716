import ./design { Tier }
import ./designs { shop }
import ./workspace { Workspace }

// This is how a project was written before there were tiers.
pub const old_text = `{"design":{"min_card":150,"max_card":250,"gap":4,"margin":8,"max_columns":6,"products":30,"has_sidebar":false,"sidebar_from":900,"sidebar_width":200,"narrowest":360,"widest":1920},"screens":[],"budget":2,"own_widths":"1"}`

// And this is how the shop was, before there was a switch for one's own widths.
pub const old_shop_text = `{"design":{"stet_version":2,"tiers":[{"start":200,"min_card":140,"max_card":240,"gap":8,"margin":12,"max_columns":4},{"start":768,"min_card":200,"max_card":300,"gap":16,"margin":24,"max_columns":4},{"start":1280,"min_card":220,"max_card":320,"gap":24,"margin":40,"max_columns":7}],"products":24,"has_sidebar":true,"sidebar_from":1024,"sidebar_width":260,"narrowest":320,"widest":2560},"screens":[{"name":"Phone","width":390,"density":3000,"visits":5}],"budget":2,"own_widths":"1000"}`

const upgraded = Project {
  design: Measures {
    tiers: [Tier { min_card: 150, max_card: 250, gap: 4, margin: 8, max_columns: 6 }],
    products: 30,
    has_sidebar: false,
    sidebar_from: 900,
    sidebar_width: 200,
    narrowest: 360,
    widest: 1920,
  },
  screens: [],
  budget: 2,
  own_widths: "1",
}

pub fn link_to(text: Str) -> Text { "project={codec.base64_url(text)}" }

test "a link from before there were tiers has one, with its measures" {
  expect from_fragment(link_to(old_text)) == upgraded
}

test "so does a saved project, whether it's open, set aside or a link's" {
  saved = "{old_text[..old_text.size - 1]},\"set_aside\":[{old_text}],\"linked\":{old_text}}"
  workspace = json.decode_saved<Workspace>(saved)
  expect workspace.open.value == upgraded
  expect workspace.set_aside == [upgraded] and workspace.linked == upgraded
}

test "a link and a saved project from when densities were in thousandths keep theirs" {
  text = `{"screens":[{"name":"Tablet","width":498,"density":1334,"visits":5}]}`
  project = Project {
    screens: [Screen { name: "Tablet", width: 498, density: 1_334_000, visits: 5 }],
  }

  expect from_fragment(link_to(text)) == project

  saved = "{text[..text.size - 1]},\"set_aside\":[{text}],\"linked\":{text}}"
  workspace = json.decode_saved<Workspace>(saved)
  expect workspace.open.value == project
  expect workspace.set_aside == [project] and workspace.linked == project
}

test "tiers travel in a link" {
  expect from_fragment(Project { design: shop }.fragment()) == Project { design: shop }
}

fn starting_at(starts: [Int]) -> Project? {
  tiers = starts.map(start => "\{\"start\":{start}}").join(",")
  from_fragment(link_to("\{\"design\":\{\"stet_version\":2,\"tiers\":[{tiers}]}}"))
}

test "a link with tiers that no design can have is refused" {
  expect starting_at([200, 300, 400, 7680]) is not none
  expect starting_at([]) is none and starting_at([200, 300, 400, 500, 600]) is none
  expect starting_at([201]) is none and starting_at([200, 400, 300]) is none
}
