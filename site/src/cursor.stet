// Where the keyboard is in the picture. Each camel has three columns: its two ropes, then its head.
import ./tune { Camel, Slab, camel_count, peg_count }

const columns_per_camel = 3
const head_column = 2

pub data Cursor { column: Int = 0, peg: Int = 0 }

pub fn on_slab(slab: Slab) -> Cursor {
  Cursor { column: slab.camel * columns_per_camel + Int(slab.side), peg: slab.peg }
}

pub fn on_head(camel: Camel) -> Cursor {
  Cursor { column: camel * columns_per_camel + head_column }
}

pub fn Cursor.camel(self) -> Camel { @column / columns_per_camel }

// A head is one button at any height, so the cursor keeps its peg while it passes over one.
pub fn Cursor.button_number(self) -> Int {
  @column * peg_count + (if @column % columns_per_camel == head_column { 0 } else { @peg })
}

// This is none for a key that isn't an arrow.
pub fn Cursor.after_key(self, key: Str) -> Cursor? {
  (right, up) = match key {
    "ArrowLeft" => (-1, 0)
    "ArrowRight" => (1, 0)
    "ArrowUp" => (0, 1)
    "ArrowDown" => (0, -1)
    else => return none
  }

  Cursor {
    column: (@column + right).clamp(0, camel_count * columns_per_camel - 1),
    peg: (@peg + up).clamp(0, peg_count - 1),
  }
}
