// The whole text as one strip, in which each passage is as wide as it's long.
import ../../share/span { Span }
import ../../src/circle { Passage }

table Shade | label: Str {
  mine      | "Yours"
  taken     | "Reserved"
  free      | "Free"
}

fn shade(passage: Passage) -> Shade {
  holder = passage.holder else return :free
  if holder.is_me { :mine } else { :taken }
}

pub view Ribbon(passages: [Passage], lines: Span, lines_read: Int) {
  <figure>
    <div
      class="ribbon"
      role="img"
      aria-label="The text's passages, and how far the circle has read"
    >
      for passage in passages key passage.lines.first {
        <span
          class="part {shade(passage).name}"
          style.flex-grow="{passage.lines.size()}"
          title="{passage.lines.title()}: {passage.holder?.name else "free"}"
        ></span>
      }
      if lines_read > 0 {
        <span
          class="so-far"
          style.width="{(100.0 * F64(lines_read) / F64(lines.size())).round_to(1)}%"
        ></span>
      }
    </div>
    <figcaption>
      <span><i class="swatch read"></i>"Read"</span>
      for it in Shade.all { <span><i class="swatch {it.name}"></i>{it.label}</span> }
    </figcaption>
  </figure>
}
