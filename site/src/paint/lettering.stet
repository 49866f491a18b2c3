// Paints the map's labels, each in the box that labels.stet has found for it.
import ./labels { Circle, Label, Labels, part_width, pill_height }
import ./layout { Box }
import ./surface { Spot, Surface, dark_ink, polar }

pub fn paint(surface: Surface, labels: Labels) {
  surface.in_pixels(screen => {
    for label in labels.all {
      if label.look is :pill(_, subject) | :gauge(_, subject) { paint_stem(screen, label, subject) }
    }

    for label in labels.all {
      match label.look {
        :pill(number, _) => paint_pill(screen, label, number)
        :note => paint_pill(screen, label, "")
        :gauge(share, _) => paint_gauge(screen, label, share)
        :caption(opacity) => screen.faded(opacity, () => paint_caption(screen, label))
      }
    }
  })
}

fn paint_caption(screen: Surface, label: Label) {
  screen.caption(label.words, middle_of(label.box), label.color, most: F64(label.box.width - 2))
}

// It has a rim of its tug's color, so that it still shows when it's empty.
fn paint_gauge(screen: Surface, label: Label, share: F64) {
  (left, top) = (F64(label.box.left), F64(label.box.top))
  (width, height) = (F64(label.box.width), F64(label.box.height))
  screen.box(left, top, width, height, label.color)
  screen.box(left + 1.0, top + 1.0, width - 2.0, height - 2.0, dark_ink)
  screen.box(left + 2.0, top + 2.0, (width - 4.0) * share, height - 4.0, label.color)
}

fn paint_stem(screen: Surface, label: Label, subject: Circle) {
  toward = middle_of(label.box) - subject.center
  foot = subject.center + polar(toward.y.atan2(toward.x), subject.radius)
  screen.line([foot, middle_of(label.box)], label.color, width: 1.5)
}

// The number is light on dark, so that it isn't read as part of the time.
fn paint_pill(screen: Surface, label: Label, number: Str) {
  (left, middle) = (F64(label.box.left), middle_of(label.box).y + 0.5)
  (number_width, words_width) = (F64(part_width(number)), F64(part_width(label.words)))
  screen.pill(middle_of(label.box), F64(label.box.width), F64(pill_height), label.color)
  screen.label(
    label.words,
    Spot(left + number_width + words_width / 2.0 - 1.0, middle),
    dark_ink,
    most: words_width - 4.0,
  )
  if number.is_empty() { return }
  screen.pill(
    Spot(left + number_width / 2.0, middle - 0.5),
    number_width - 2.0,
    F64(pill_height - 2),
    dark_ink,
  )
  screen.label(number, Spot(left + number_width / 2.0, middle), "#ffffff", most: number_width - 4.0)
}

fn middle_of(box: Box) -> Spot {
  Spot(F64(box.left) + F64(box.width) / 2.0, F64(box.top) + F64(box.height) / 2.0)
}
