// Reads the tags back from the canvas.
import test_tabs { BrowserTab, TestColor, css, wait }
import ./aids { Aids }
import ./driving { open_game, stage }
import ./reading { read_tag }
import ./rules/aim { Aim }
import ./rules/night { Night }
import ./rules/orchard { Kind }
import ./tag_layout { Phone }

with test_tabs

// Where the scene is in a window.
data Viewer { tab: BrowserTab, lens: Camera }

fn open_at(width: Int, height: Int) -> Viewer {
  tab = open_game()
  tab.resize(width, height)
  wait(500ms)
  box = tab.bounding_box(stage)
  window_size = xy(F64(width), F64(height))
  Viewer { tab, lens: camera.fit(xy(box.x, box.y), xy(box.width, box.height), window_size) }
}

fn Viewer.color_at(self, at: Vector) -> TestColor {
  pixel = @lens.origin + at * @lens.scale
  @tab.color_at(css("#scene"), pixel.x, pixel.y)
}

// Looks across the width of one character.
fn Viewer.has_ink_at(self, at: Vector, lettering: F64) -> Bool {
  [-0.25, -0.15, -0.05, 0.05, 0.15, 0.25].any(across => [-0.25, 0.0, 0.25].any(down => {
    color = @color_at(at + xy(across, down) * lettering)
    color.r > 150 and color.b > 150 and color.a > 200
  }))
}

test "each character of each tag is painted, and is 10 pixels high even on a phone" {
  set_time_limit(120s)
  (width, height, lettering) = each((1060, 740, 11.0), (380, 800, 20.0))
  viewer = open_at(width, height)
  tags = Aids(Night(Kind.crabapple.grow()), Aim {}, false, lettering).tags
  expect tags.size == 4 and lettering * viewer.lens.scale >= 10.0
  for tag in tags {
    for place in 0..tag.text.size {
      across = (F64(place) - F64(tag.text.size - 1) / 2.0) * 0.6 * lettering
      expect viewer.has_ink_at(tag.area.center() + xy(across, 0.0), lettering)
    }
  }
}

test "on the bare crabapple, the tags read as load and then limit, and the trunk's is 0/271" {
  set_time_limit(120s)
  tab = open_game()
  tab.resize(1060, 740, pixel_ratio: reading.pixel_ratio)
  wait(500ms)
  tags = Aids(Night(Kind.crabapple.grow()), Aim {}, false, 11.0).tags
  from_the_ground_up = tags.sorted_by(tag => tag.gauge.branch)
  expect from_the_ground_up.map(tag => read_tag(tab, tag.area)) == ["0/271", "0/44", "0/21", "0/17"]
}

test "on the smallest phone, Limits puts none of the elder's tags under the controls" {
  set_time_limit(120s)
  tab = open_game()
  tab.resize(320, 568)
  tab.click("Trees")
  tab.click(css(".trees b", text: "Old red elder"))
  tab.click("Limits")
  wait(500ms)
  box = tab.bounding_box(stage)
  for x in 60..260 by 8 {
    expect tab.color_at(css("#scene"), F64(x), box.y + box.height + 22.0).a < 150
  }
}

test "on a phone, the scene keeps the size that its tags are tested at, whatever the score says" {
  set_time_limit(180s)
  phone = each(Phone.all)
  Viewer { tab, lens } = open_at(phone.width, phone.height)
  expect smallest_lettering / lens.scale <= phone.lettering
  first = tab.bounding_box(stage)
  for kind in Kind.all {
    tab.click("Trees")
    tab.click(css(".trees b", text: kind.title))
    tab.focus(stage)
    for _ in 0..12 {
      expect tab.bounding_box(stage) == first
      tab.press("space")
      wait(500ms)
    }

    expect not tab.overflows_horizontally(css(".score"))
    expect not tab.bounding_box(css(".title")).overlaps(tab.bounding_box(css(".berries")))
  }
}

test "a tag that has left its branch is tied to a dot on it" {
  set_time_limit(120s)
  viewer = open_at(380, 800)
  night = Night(Kind.crabapple.grow())
  for step in 1..=45 {
    viewer.tab.press("right")
    tags = Aids(night, Aim { x: 380 + step * 8 }, false, 20.0).tags
    tag = tags.first_where(it => it.line_end() is some(end) and end.distance_to(it.anchor) > 12.0)
      else continue
    wait(500ms)
    end = tag.line_end() else panic("it has a line")
    expect [0.0, 0.6].all(share => viewer.color_at(tag.anchor.toward(end, share)).r > 120)
    return
  }

  panic("no tag had to leave its branch")
}
