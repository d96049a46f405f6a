// A door's ×, and the posts round it. These tests aim at places in the picture, so a click or a tap
// goes to whatever is on top there.
import random
import test_tabs { BoundingBox, BrowserTab, css, open_tab }
import ./helpers { door_count, has_door, label_at, phone, post }
import ./rules/door { Post }
import ./rules/floors
import ./rules/workshop

with test_tabs

// In pixels, from the picture's top left corner.
data Point { x: F64, y: F64 }

fn Point.plus(self, x: F64, y: F64) -> Point { Point { x: @x + x, y: @y + y } }

fn cross(x: Int, y: Int) -> Text { css("#post-{x}-{y} + .remove") }

fn middle(tab: BrowserTab, target: Str) -> Point {
  (picture, box) = (tab.bounding_box(css(".picture")), tab.bounding_box(target))
  Point { x: box.x + box.width / 2.0 - picture.x, y: box.y + box.height / 2.0 - picture.y }
}

fn move_to(tab: BrowserTab, point: Point) { tab.point_at(css(".picture"), point.x, point.y) }

fn click_at(tab: BrowserTab, point: Point) {
  move_to(tab, point)
  tab.pointer_down()
  tab.pointer_up()
}

test "a click in the middle of a ×, or to either side of that, removes its door" {
  tab = open_tab("/?floor=1")
  tab.click(post(5, 3))
  offset = each(0.0, 3.0, -3.0)
  click_at(tab, middle(tab, cross(5, 3)).plus(offset, offset))
  expect door_count(tab) == 0
  tab.click("Undo")
  expect label_at(tab, 5, 3) == "Post 5, 3: the elbow, pointing north and west"
}

test "in a small window, the lower right of a × doesn't move its door to the next post" {
  tab = open_tab("/?floor=6")
  tab.resize(500, 800)
  tab.click(post(5, 4))
  tab.click(post(8, 2))
  click_at(tab, middle(tab, cross(8, 2)).plus(7.0, 7.0))
  expect door_count(tab) == 1 and label_at(tab, 9, 2) == "Post 9, 2"
  expect label_at(tab, 5, 4) == "Post 5, 4: the gate, pointing west"
}

test "an earlier door's × shows all the way from its post, and removes that door alone" {
  tab = open_tab("/?floor=3")
  tab.click(post(2, 2))
  tab.click(post(5, 2))
  tab.hover(post(2, 2))
  (from, to) = (middle(tab, post(2, 2)), middle(tab, cross(2, 2)))
  for step in 0..=20 {
    part = F64(step) / 20.0
    move_to(tab, from.plus((to.x - from.x) * part, (to.y - from.y) * part))
    expect tab.is_visible(cross(2, 2))
  }

  click_at(tab, to)
  expect door_count(tab) == 1
  expect label_at(tab, 5, 2) == "Post 5, 2: the elbow, pointing north and west"
}

// Opens a place, stands doors on it at random, and returns their posts. In the workshop, three are
// in the lobby's corners. It goes by the keyboard, so that nothing can be in the way.
fn scatter_doors(tab: BrowserTab, place: Str, seed: Int) -> List<Post> {
  tab.visit("/?floor={place}")
  lobby = if place.to_int() is some(floor) {
    floors.all[floor - 1].lobby
  } else {
    workshop.first_lobby
  }

  var rng = random.new(u64(seed))
  var posts = lobby.posts()
  rng.shuffle(edit posts)
  posts.truncate(16)
  if place == "workshop" {
    corners = [Post { x: 10, y: 1 }, Post { x: 1, y: 1 }, Post { x: 10, y: 8 }]
    posts = posts.filter(spot => not corners.has(spot)) + corners
    tab.click(css("#choose-elbow"))
    for spot in corners { tab.press_in(post(spot.x, spot.y), "enter") }
    tab.click(css("#choose-tee"))
  }

  for spot in posts { tab.press_in(post(spot.x, spot.y), "enter") }
  posts.filter(spot => has_door(tab, spot.x, spot.y))
}

// The middle of a round button, and eight points just inside its edge.
fn all_over(tab: BrowserTab, target: Str) -> List<Point> {
  (center, radius) = (middle(tab, target), tab.bounding_box(target).width / 2.0 - 1.5)
  [center] + List.filled_by(8, eighth => {
    angle = (45.0 * F64(eighth)).to_radians()
    center.plus(radius * angle.cos(), radius * angle.sin())
  })
}

test "in any window, all of any door's × stays under the pointer, and removes just that door" {
  set_time_limit(120s)
  (width, place) = each((240, "12"), (500, "workshop"), (900, "10"), (1920, "3"))
  tab = open_tab("/")
  tab.resize(width, 1000)
  doors = scatter_doors(tab, place, width)
  expect doors.size >= 2
  for index, door in doors[..min(doors.size, 3)] {
    tab.hover(post(door.x, door.y))
    points = all_over(tab, cross(door.x, door.y))
    for point in points {
      move_to(tab, point)
      expect tab.count(css("#post-{door.x}-{door.y} + .remove:hover")) == 1
    }

    click_at(tab, points[1 + 3 * index])
    expect doors.filter(other => has_door(tab, other.x, other.y)) == doors[index + 1..]
    expect door_count(tab) == doors.size - index - 1
  }
}

fn tap_at(tab: BrowserTab, point: Point) {
  tab.finger_down(css(".picture"), point.x, point.y)
  tab.finger_up()
}

test "on a phone, a tap on the post that's up and to the right of a door brings the door over" {
  (width, height) = each((390, 800), (360, 512))
  tab = phone(width, height)
  tab.visit("/?floor=1")
  tab.tap(post(4, 4))
  tab.tap("Hint")
  tap_at(tab, middle(tab, post(5, 3)))
  expect label_at(tab, 5, 3) == "Post 5, 3: the elbow, pointing north and west"
  tap_at(tab, middle(tab, post(5, 3)))
  expect label_at(tab, 5, 3) == "Post 5, 3: the elbow, pointing north and east"
  tap_at(tab, middle(tab, cross(5, 3)))
  expect door_count(tab) == 0
}

// How far it is from the middle of one round button to the edge of another.
fn clearance(from: BoundingBox, to: BoundingBox) -> F64 {
  across = from.x + from.width / 2.0 - to.x - to.width / 2.0
  down = from.y + from.height / 2.0 - to.y - to.height / 2.0
  across.hypot(down) - to.width / 2.0
}

// A door's hub has a radius of 0.17 squares, and a stud's is less.
fn expect_clear_of_every_post(tab: BrowserTab, button: BoundingBox) {
  expect tab.bounding_boxes(css(".post")).all(box => clearance(box, button) >= 0.2 * box.width)
}

test "in any window, a × is clear of the middle of every post" {
  set_time_limit(120s)
  (width, place) = each((240, "12"), (360, "workshop"), (1280, "3"))
  tab = open_tab("/")
  tab.resize(width, 1000)
  for door in scatter_doors(tab, place, width) {
    tab.hover(post(door.x, door.y))
    expect_clear_of_every_post(tab, tab.bounding_box(cross(door.x, door.y)))
  }
}

test "on any phone, a × is easy to tap, and out of the way of a finger that's meant for a post" {
  set_time_limit(120s)
  (width, height, place) = each((320, 568, "workshop"), (360, 512, "12"), (844, 390, "workshop"))
  tab = phone(width, height)
  doors = scatter_doors(tab, place, width)
  expect doors.size >= 4
  for door in doors {
    tab.tap(post(door.x, door.y))
    (button, picture) = (tab.bounding_box(cross(door.x, door.y)), tab.bounding_box(css(".board")))
    expect_clear_of_every_post(tab, button)
    expect not tab.bounding_boxes(css(".has-door")).any(box => box.overlaps(button))
    expect button.width >= 24.0 and button.height >= 24.0
    expect picture.x <= button.x and button.x + button.width <= picture.x + picture.width
    expect picture.y <= button.y and button.y + button.height <= picture.y + picture.height

    tab.tap(cross(door.x, door.y))
    expect not has_door(tab, door.x, door.y) and door_count(tab) == doors.size - 1
    tab.press("ctrl+z")
  }
}
