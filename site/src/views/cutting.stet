import ../cost { Weight }
import ../sheet { Thread }

const typical_weight = 1500

// A piece of the cloth, cut with pinking shears. A heavier sheet is drawn with a thicker yarn.
pub view Cutting(thread: Thread, weight: Weight?) {
  live yarn = (((weight else typical_weight) + 100) / 450).clamp(2, 6)

  <div class="cutting thread-{thread.name}" style.--yarn="{@yarn}px"><div class="cloth"></div></div>
}
