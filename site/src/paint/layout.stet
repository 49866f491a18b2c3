// Finds room for labels on a picture. Everything here is in whole pixels from its top left corner.
pub data Box { left: Int, top: Int, width: Size, height: Size }

// There's at least a pixel between them.
pub fn Box.is_apart_from(self, other: Box) -> Bool {
  @left + @width < other.left
    or other.left + other.width < @left
    or @top + @height < other.top
    or other.top + other.height < @top
}

// `placed` has the labels' boxes, and `kept_clear` has whatever else they mustn't cover.
pub type Layout {
  pub readonly width: Size,
  pub readonly height: Size,
  placed: List<Box> = [],
  kept_clear: List<Box> = [],
}
  // No label is cut off, and none has any point in common with another.
  claim every box in @placed {
    0 <= box.left
      and box.left + box.width <= @width
      and 0 <= box.top
      and box.top + box.height <= @height
  }

  claim every later in 0..@placed.size {
    every earlier in 0..later { not overlap(@placed[earlier], @placed[later]) }
  }

spec fn overlap(a: Box, b: Box) -> Bool {
  max(a.left, b.left) <= min(a.left + a.width, b.left + b.width)
    and max(a.top, b.top) <= min(a.top + a.height, b.top + b.height)
}

pub fn Layout.new(width: Size, height: Size) -> Layout { Layout { width, height } }

pub fn Layout.keep_clear(edit self, box: Box) { @kept_clear.push(box) }

// Takes the first of these boxes that's free, once it has been moved in from the edges.
pub fn Layout.place(edit self, choices: [Box]) -> Box? {
  claim @placed == if result is some(box) { old @placed + [box] } else { old @placed }

  for choice in choices {
    if choice.width > @width or choice.height > @height { continue }
    box = Box {
      ..choice,
      left: choice.left.clamp(0, @width - choice.width),
      top: choice.top.clamp(0, @height - choice.height),
    }

    if @placed.all(it => box.is_apart_from(it)) and @kept_clear.all(it => box.is_apart_from(it)) {
      @placed.push(box)
      return box
    }
  }

  none
}

test "a label takes its first choice that's free, or else gets no place" {
  var layout = Layout(100, 50)
  boxes = [-5, 20, 21, 95].map(left => Box { left, top: 45, width: 20, height: 10 })
  layout.keep_clear(Box { left: 99, top: 49, width: 1, height: 1 })
  expect layout.place(boxes) == Box { left: 0, top: 40, width: 20, height: 10 }
  expect layout.place(boxes)?.left == 21
  expect layout.place(boxes) is none
  expect Layout(19, 50).place(boxes) is none
}
