// The scripts in test/ check what Chromium makes of these.
import ./design { CardWidth, Measures, Tier }
import ./designs { shop, with_tier }
import ./exported { images_of, markup_of }
import ./plan { Budget, ceiling, expected_densities, image_for, need_on }
import ./project { Project }
import ./report { read_report }
import ./screens { Screen, need }

const short: Design = Measures { narrowest: 800, widest: 1100 }

test "the style sheet has a query for each breakpoint, and one for the sidebar" {
  lines = style_sheet(Survey(short)).lines()
  expect lines[2] == "  --columns: 4; --overhead: 80px;"
  expect lines.filter(line => line.starts_with("@media")) == [
    "@media (min-width: 876px) \{ .shop \{ --columns: 5; --overhead: 96px; } }",
    "@media (min-width: 1024px) \{ .shop \{ --columns: 4; --overhead: 356px; } }",
    "@media not (min-width: 1024px) \{ .sidebar \{ display: none; } }",
  ]
}

test "the style sheet begins by naming its range" {
  expect style_sheet(Survey(short)).lines()[0]
    == "/* Made for screens of 800 to 1100 px. Any other gets the nearest layout, which may not suit it. */"
}

test "a sidebar that never appears is left out" {
  survey = Survey(Measures { widest: 1023 })
  expect not style_sheet(survey).contains("sidebar")
    and not markup(survey, [840], [1_000_000]).contains("sidebar")
}

test "the markup lists the images, and the sizes from the widest screen down" {
  expect markup(Survey(short), [180, 400], [1_000_000]) == """
    <div class="shop">
      <aside class="sidebar"></aside>
      <div class="cards">
        <img alt="" loading="lazy" src="product-400.jpg" width="400" height="400"
          srcset="product-180.jpg 180w,
            product-400.jpg 400w"
          sizes="(min-width: 1080px) min(197.9999px, (100vw - 356px) / 4),
            (min-width: 1024px) min(179.9999px, (100vw - 356px) / 4),
            (min-width: 1001px) min(197.9999px, (100vw - 96px) / 5),
            (min-width: 876px) min(179.9999px, (100vw - 96px) / 5),
            (min-width: 804px) min(197.9999px, (100vw - 80px) / 4),
            min(179.9999px, (100vw - 80px) / 4)">
      </div>
    </div>
    """
}

// The whole numbers in each line of the text that has this marker.
fn figures(text: Str, marker: Str) -> List<List<Int>> {
  text.lines().filter(line => line.contains(marker)).map(line => {
    spaced = line.bytes.map(byte => if byte.is_digit() { byte } else { ' ' })
    spaced.utf8_lossy().words().list().filter_map(word => word.to_int())
  })
}

// The figures in the declaration that's in force on this screen.
fn declared(css: Str, marker: Str, screen: Int) -> List<Int> {
  var from = 0, found = List<Int>()
  for line in css.lines() {
    if line.starts_with("@media (min-width") { from = figures(line, "@media")[0][0] }
    if from <= screen and line.contains(marker) { found = figures(line, marker)[0] }
  }

  found
}

// These read the exported text as a browser would, so they can try far more designs than the
// scripts do. The first gives the columns and the card's width.
fn styled(survey: Survey, screens: [Int]) -> List<(Int, Int)> {
  css = style_sheet(survey)
  rules = figures(css, "--columns: ")
  screens.map(screen => {
    rule = rules.last_where(it => it.size == 2 or it[0] <= screen) else panic("no rule")
    [columns, rest] = rule[rule.size - 2..] else panic("a rule has two variables")
    max_card = declared(css, "--card: ", screen)[0]
    (columns, min(max_card, (screen - rest) / columns))
  })
}

fn taken(sizes: [List<Int>], sources: [Int], screen: Int, density: Int) -> Int? {
  size = try sizes.first_where(it => it.size == 5 or it[0] <= screen)
  [cap, fraction, 100, rest, columns] = size[size.size - 5..] else return none
  scaled_width = min((cap * 10_000 + fraction) * columns, (screen - rest) * 10_000) * density
  sources.filter(source => source * 10_000_000_000 * columns >= scaled_width).min()
}

test "the style sheet gives each width its columns and its card" (design: Design) {
  survey = Survey(design)
  expect styled(survey, survey.layouts.map(layout => Int(layout.screen)))
    == survey.layouts.map(layout => (layout.columns, layout.card))
}

test "a monitor that's wider than the range gets no card that's wider than its image" {
  project = Project {
    design: Measures { narrowest: 1024, widest: 1920 },
    screens: [Screen { name: "", width: 1920, density: 1_000_000, visits: 1 }],
  }

  expect images_of(project) == [164, 198]
  expect styled(Survey(project.design), [2560, 3840]) == [(9, 198), (9, 198)]
}

test "the style sheet gives each width the gap and margins of the nearest in the range" (
  design: Design,
) {
  css = style_sheet(Survey(design))
  edges = design.tiers.flat_map(tier => [tier.start - 1, tier.start])
  for screen in edges + [design.narrowest - 1, design.widest + 1, 7680] {
    tier = design.tier_at(screen.clamp(design.narrowest, design.widest))
    expect declared(css, "gap: ", screen) == [Int(tier.gap)]
    expect declared(css, "margin-inline-start: ", screen) == [0, tier.margin, 2, 1]
    expect declared(css, "--fit: ", screen) == [100, tier.gap, 0, 3, tier.gap, 1]
  }
}

test "past the range, the shop's cards stop at the widest in it, or at their tier's maximum" {
  tablets = Measures { ..shop, widest: 1200 }
  expect styled(Survey(tablets), [1920]) == [(4, 271)]
  expect declared(style_sheet(Survey(tablets)), "gap: ", 1920) == [16]

  // The second tier has a card of 271 px, which the third doesn't allow.
  expect styled(Survey(with_tier(shop, 2, it => it.max_card = 230)), [7680]) == [(7, 230)]
}

test "a tier that's unused changes none of the code" (design: Design) {
  var used = design.tiers[
    design.position_at(design.narrowest)..=design.position_at(design.widest)
  ].map(tier => tier)
  used[0].start = 200
  trimmed: Design = Measures { ..design, tiers: used }
  expect style_sheet(Survey(trimmed)) == style_sheet(Survey(design))
  expect markup_of(Project { design: trimmed }) == markup_of(Project { design })
}

type Visitor = (u16, Density)
type Visitors = List<Visitor> where it.size <= 4

// The widths are put inside the range, where the screens have a say in the images.
fn screens_of(visitors: Visitors, design: Design) -> List<Screen> {
  visitors.map(((offset, density)) => Screen {
    name: "",
    width: design.narrowest + offset % (design.widest - design.narrowest + 1),
    density,
    visits: 1,
  })
}

test "the markup gives each width the image that the page names, and a sharp one outside the range" (
  design: Design,
  visitors: Visitors,
  budget: Budget,
) {
  expect_named_images(Project { design, screens: screens_of(visitors, design), budget })
}

type Draws = List<ImageWidth> where it.size <= 15

test "so it does with one's own widths, whether or not they're wide enough to be used" (
  design: Design,
  visitors: Visitors,
  draws: Draws,
  largest: ImageWidth,
) {
  // All but one are put under the ceiling, where cards have a use for them.
  screens = screens_of(visitors, design)
  needed = ceiling(Survey(design), screens)
  widths = draws.map(draw => 1 + draw % needed) + [Int(largest)]
  own_widths = widths.map(width => "{width}").join(" ")
  expect_named_images(Project { design, screens, own_widths, uses_own_widths: true })
}

fn expect_named_images(project: Project) {
  (design, screens) = (project.design, project.screens)
  (html, images) = (markup_of(project), images_of(project))
  sources = figures(html, ".jpg ").map(it => it[0])
  expect figures(html, ".jpg ") == images.map(image => List.filled(2, Int(image)))

  sizes = figures(html, "100vw")
  for layout in Survey(design).layouts {
    for density in expected_densities(design, screens) {
      named = image_for(images, need(layout.card, density)) else panic("a plan serves every width")
      expect taken(sizes, sources, layout.screen, density) == Int(named)
    }
  }

  outside = [200, design.narrowest - 1, design.widest + 1, design.widest + 99, 2 * design.widest]
  for i, (_, card) in styled(Survey(design), outside) {
    for density in expected_densities(design, screens) {
      expect taken(sizes, sources, outside[i], density) is some(image)
        and image * 1_000_000 + 500 >= card * density
    }
  }
}

// Chromium's steps of zoom, and some displays' scalings, as fractions.
const zooms = [(1, 3), (1, 2), (2, 3), (3, 4), (4, 5), (9, 10), (1, 1), (11, 10), (5, 4), (7, 4)]

const scalings = [
  (1, 1), (53, 48), (12, 11), (5, 4), (213, 160), (4, 3), (3, 2), (30, 17), (7, 4), (16, 9), (9, 4),
  (21, 8), (3, 1), (7, 2),
]

fn as_float(fraction: (Int, Int)) -> F32 { F32(F64(fraction.0) / F64(fraction.1)) }

test "at any zoom and scaling, the smallest image that fits is the one that's named and fetched" (
  drawn: CardWidth,
) {
  for zoom in zooms {
    for scaling in scalings {
      (over, under) = (zoom.0 * scaling.0, zoom.1 * scaling.1)
      if not under <= 2 * over <= 10 * under { continue }

      // The second card is as wide as a whole number of device pixels.
      for card in [Int(drawn), drawn / under * under] {
        if card < 40 { continue }
        expect_to_fetch((card * over).ceil_div(under), card, as_float(zoom) * as_float(scaling))
      }
    }
  }
}

// There are images of a pixel less and a pixel more too. Chromium compares them in 32-bit floats.
fn expect_to_fetch(fitting: Int, card: CardWidth, density: F32) {
  images: List<ImageWidth> = [fitting - 1, fitting, fitting + 1, 10_000]
  tier = Tier { min_card: card, max_card: card, max_columns: 1 }
  design: Design = Measures { tiers: [tier], narrowest: 3000, widest: 3001 }
  screens = read_report("3000, {F64(density)}, 1")
  expect need_on(design, screens[0]) == fitting

  html = markup(Survey(design), images, expected_densities(design, screens))
  size = (html.cut_text("sizes=\"min(").1 else "").cut_text("px").0.to_float() else panic("no size")
  expect images.first_where(image => F32(image) / F32(size) >= density) == ImageWidth(fitting)
}
