// Numbered lines of Latin.
import ../../src/circle { Line }

pub view Latin(lines: [Line]) {
  <div class="latin">
    for line in lines { <LatinLine line={line}/> }
  </div>
}

pub view LatinLine(line: Line, is_read: Bool = false) {
  <span class="line" class.read={is_read}>
    <span class="line-number">"{line.number}"</span>
    <span lang="la">{line.latin}</span>
  </span>
}
