// Numbered lines of Latin.
import ../../src/circle { Line }

pub view Latin(lines: [Line]) {
  <div class="latin">
    for line in lines { <LatinLine line={line}/> }
  </div>
}

pub view LatinLine(line: Line) {
  <p class="line">
    <span class="line-number">"{line.number}"</span>
    <span lang="la">{line.latin}</span>
  </p>
}
