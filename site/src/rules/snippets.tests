// The scripts in test/ check what Chromium makes of these.
import ./design { CardWidth, Measures, Tier }
import ./designs { shop, with_tier }
import ./exported { images_of, markup_of }
import ./plan { Budget, ceiling, expected_densities, image_for, need_on }
import ./project { Project }
import ./read_back { Grid, Picture, Sheet, Source }
import ./report { read_report }
import ./screens { Screen, need }

const short: Design = Measures { narrowest: 800, widest: 1100 }

test "the style sheet has a query for each breakpoint, and one for the sidebar" {
  lines = style_sheet(Survey(short)).lines()
  expect lines[2] == "  --columns: 4; --overhead: 80px;"
  expect lines.filter(line => line.starts_with("@media")) == [
    "@media (min-width: 876px) \{ .shop \{ --columns: 5; --overhead: 96px; } }",
    "@media (min-width: 1024px) \{ .shop \{ --columns: 4; --overhead: 356px; } }",
    "@media not (min-width: 1024px) \{ .sidebar \{ display: none; } }",
  ]
}

test "the style sheet begins by naming its range" {
  expect style_sheet(Survey(short)).lines()[0]
    == "/* Made for screens of 800 to 1100 px. Any other gets the nearest layout, which may not suit it. */"
}

test "a sidebar that never appears is left out" {
  survey = Survey(Measures { widest: 1023 })
  expect not style_sheet(survey).contains("sidebar")
    and not markup(survey, [840], [1_000_000]).contains("sidebar")
}

test "the markup lists the images, and the sizes from the widest screen down" {
  expect markup(Survey(short), [180, 400], [1_000_000]) == """
    <div class="shop">
      <aside class="sidebar"></aside>
      <div class="cards">
        <img alt="" loading="lazy" src="product-400.jpg" width="400" height="400"
          srcset="product-180.jpg 180w,
            product-400.jpg 400w"
          sizes="(min-width: 1080px) min(197.9999px, (100vw - 356px) / 4),
            (min-width: 1024px) min(179.9999px, (100vw - 356px) / 4),
            (min-width: 1001px) min(197.9999px, (100vw - 96px) / 5),
            (min-width: 876px) min(179.9999px, (100vw - 96px) / 5),
            (min-width: 804px) min(197.9999px, (100vw - 80px) / 4),
            min(179.9999px, (100vw - 80px) / 4)">
      </div>
    </div>
    """
}

fn sheet_of(design: Design) -> Sheet { Sheet(style_sheet(Survey(design))) }

test "the style sheet gives each width its columns and its card" (design: Design) {
  sheet = sheet_of(design)
  for layout in Survey(design).layouts {
    expect sheet.grid_on(layout.screen) == Grid { columns: layout.columns, card: layout.card }
  }
}

test "a monitor that's wider than the range gets no card that's wider than its image" {
  project = Project {
    design: Measures { narrowest: 1024, widest: 1920 },
    screens: [Screen { name: "", width: 1920, density: 1_000_000, visits: 1 }],
  }

  expect images_of(project) == [164, 198]
  expect sheet_of(project.design).grid_on(each(2560, 3840)) == Grid { columns: 9, card: 198 }
}

test "the style sheet gives each width the gap and margins of the nearest in the range" (
  design: Design,
) {
  sheet = sheet_of(design)
  edges = design.tiers.flat_map(tier => [tier.start - 1, tier.start])
  for screen in edges + [design.narrowest - 1, design.widest + 1, 7680] {
    tier = design.tier_at(screen.clamp(design.narrowest, design.widest))
    expect sheet.declared("gap", screen) == "{tier.gap}px"
    expect sheet.declared("margin-inline-start", screen)
      == "max(0px, {tier.margin}px + round(down, var(--spare) / 2, 1px))"
    expect sheet.declared("--fit", screen)
      == "round(down, (100% + {tier.gap}px + 0.03px) / var(--columns) - {tier.gap}px, 1px)"
  }
}

test "past the range, the shop's cards stop at the widest in it, or at their tier's maximum" {
  tablets = sheet_of(Measures { ..shop, widest: 1200 })
  expect tablets.grid_on(1920) == Grid { columns: 4, card: 271 }
  expect tablets.declared("gap", 1920) == "16px"

  // The second tier has a card of 271 px, which the third doesn't allow.
  capped = sheet_of(with_tier(shop, 2, it => it.max_card = 230))
  expect capped.grid_on(7680) == Grid { columns: 7, card: 230 }
}

test "a tier that's unused changes none of the code" (design: Design) {
  var used = design.tiers[
    design.position_at(design.narrowest)..=design.position_at(design.widest)
  ].map(tier => tier)
  used[0].start = 200
  trimmed: Design = Measures { ..design, tiers: used }
  expect style_sheet(Survey(trimmed)) == style_sheet(Survey(design))
  expect markup_of(Project { design: trimmed }) == markup_of(Project { design })
}

type Visitor = (u16, Density)
type Visitors = List<Visitor> where it.size <= 4

// The widths are put inside the range, where the screens have a say in the images.
fn screens_of(visitors: Visitors, design: Design) -> List<Screen> {
  visitors.map(((offset, density)) => Screen {
    name: "",
    width: design.narrowest + offset % (design.widest - design.narrowest + 1),
    density,
    visits: 1,
  })
}

test "the markup gives each width the image that the page names, and a sharp one outside the range" (
  design: Design,
  visitors: Visitors,
  budget: Budget,
) {
  expect_named_images(Project { design, screens: screens_of(visitors, design), budget })
}

type Draws = List<ImageWidth> where it.size <= 15

test "so it does with one's own widths, whether or not they're wide enough to be used" (
  design: Design,
  visitors: Visitors,
  draws: Draws,
  largest: ImageWidth,
) {
  // All but one are put under the ceiling, where cards have a use for them.
  screens = screens_of(visitors, design)
  needed = ceiling(Survey(design), screens)
  widths = draws.map(draw => 1 + draw % needed) + [Int(largest)]
  own_widths = widths.map(width => "{width}").join(" ")
  expect_named_images(Project { design, screens, own_widths, uses_own_widths: true })
}

fn expect_named_images(project: Project) {
  (design, screens) = (project.design, project.screens)
  (picture, images) = (Picture(markup_of(project)), images_of(project))
  expect picture.sources == images.map(width => Source { file: "product-{width}.jpg", width })

  for layout in Survey(design).layouts {
    for density in expected_densities(design, screens) {
      named = image_for(images, need(layout.card, density)) else panic("a plan serves every width")
      expect picture.taken(layout.screen, density) == Int(named)
    }
  }

  sheet = sheet_of(design)
  outside = [200, design.narrowest - 1, design.widest + 1, design.widest + 99, 2 * design.widest]
  for screen in outside {
    card = sheet.grid_on(screen).card
    for density in expected_densities(design, screens) {
      expect picture.taken(screen, density) is some(image)
        and image * 1_000_000 + 500 >= card * density
    }
  }
}

// Chromium's steps of zoom, and some displays' scalings, as fractions.
const zooms = [(1, 3), (1, 2), (2, 3), (3, 4), (4, 5), (9, 10), (1, 1), (11, 10), (5, 4), (7, 4)]

const scalings = [
  (1, 1), (53, 48), (12, 11), (5, 4), (213, 160), (4, 3), (3, 2), (30, 17), (7, 4), (16, 9), (9, 4),
  (21, 8), (3, 1), (7, 2),
]

fn as_float(fraction: (Int, Int)) -> F32 { F32(F64(fraction.0) / F64(fraction.1)) }

test "at any zoom and scaling, the smallest image that fits is the one that's named and fetched" (
  drawn: CardWidth,
) {
  for zoom in zooms {
    for scaling in scalings {
      (over, under) = (zoom.0 * scaling.0, zoom.1 * scaling.1)
      if not under <= 2 * over <= 10 * under { continue }

      // The second card is as wide as a whole number of device pixels.
      for card in [Int(drawn), drawn / under * under] {
        if card < 40 { continue }
        expect_to_fetch((card * over).ceil_div(under), card, as_float(zoom) * as_float(scaling))
      }
    }
  }
}

// There are images of a pixel less and a pixel more too. Chromium compares them in 32-bit floats.
fn expect_to_fetch(fitting: Int, card: CardWidth, density: F32) {
  images: List<ImageWidth> = [fitting - 1, fitting, fitting + 1, 10_000]
  tier = Tier { min_card: card, max_card: card, max_columns: 1 }
  design: Design = Measures { tiers: [tier], narrowest: 3000, widest: 3001 }
  screens = read_report("3000, {F64(density)}, 1")
  expect need_on(design, screens[0]) == fitting

  html = markup(Survey(design), images, expected_densities(design, screens))
  size = (html.cut_text("sizes=\"min(").1 else "").cut_text("px").0.to_float() else panic("no size")
  expect images.first_where(image => F32(image) / F32(size) >= density) == ImageWidth(fitting)
}
