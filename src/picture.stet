// Paints the bed from above. A cell is four pixels square, and a character holds two pixels, one
// above the other.
import extra/tui { Frame, Style }
import ./bedding { Bedding, Thing }
import ./grid { Area, Cell }
import ./looks { Outline, cell_columns, cell_rows }
import ./night { Night }
import ./palette { Patch, Rgb }
import ./poses { Part, Posture, Sleeper }

const scale = 4
const width = grid.columns * scale
const height = grid.rows * scale

const blankets: List<Thing> = Thing.all.filter(thing => thing.kind is :blanket)
const cushions: List<Thing> = Thing.all.filter(thing => thing.kind is :pillow | :bottle)

type Picture { pixels: List<Rgb> }

// Pixels are addressed by Cells too. Whatever hangs off the bed isn't painted.
fn Picture.tint(edit self, pixel: Cell, color: Rgb, share: palette.Percent = 100) {
  if 0 <= pixel.x < width and 0 <= pixel.y < height {
    edit there = @pixels[pixel.y * width + pixel.x]
    there = there.mix(color, share)
  }
}

fn pixels_of(area: Area) -> Area {
  Area { corner: corner_pixel(area.corner), width: area.width * scale, height: area.height * scale }
}

fn corner_pixel(cell: Cell) -> Cell { Cell { x: cell.x * scale, y: cell.y * scale } }

fn square(cell: Cell) -> Area { Area { corner: cell, width: 1, height: 1 } }

// The directions in which `pixel` is at the edge of `area`. A corner has two.
fn edges(area: Area, pixel: Cell) -> List<Cell> {
  grid.sides.filter(side => not area.has(pixel.plus(side)))
}

// Draws the mattress and all that's on it. `outline` marks an area with a dashed line.
pub fn draw(night: Night, outline: Outline? = none) -> Frame {
  var picture = Picture.begin(night, glow => palette.mattress(glow))

  // Blankets are see-through, so the bodies go between a thick coat and a thin one.
  picture.paint_blankets(night.bed.bedding, 55)
  picture.paint_bodies(night)
  picture.paint_blankets(night.bed.bedding, 20)
  picture.finish(night, outline)
}

// The same in flat shades, which are never mixed with what's under them.
pub fn draw_flat(night: Night, outline: Outline?) -> Frame {
  var picture = Picture.begin(night, glow => palette.flat_mattress(glow))
  picture.paint_flat_blankets(night.bed.bedding)
  picture.paint_bodies(night)
  picture.finish(night, outline)
}

// Paints what's under the blankets and bodies. `shade` gives the mattress's color for a glow.
fn Picture.begin(night: Night, shade: fn(Int) -> Rgb) -> Picture {
  var picture = Picture { pixels: List.filled(width * height, palette.sheet) }
  for cell in grid.bed_cells {
    color = shade(night.bed.mattress.glow(cell, night.bed.bedding))
    for pixel in pixels_of(square(cell)).cells() { picture.tint(pixel, color) }
  }

  for thing in cushions {
    if night.bed.bedding.area(thing) is some(area) { picture.paint_cushion(thing, area) }
  }

  picture
}

// Adds what shows on top of them: the biscuit, the outline and the eyes.
fn Picture.finish(edit self, night: Night, outline: Outline?) -> Frame {
  if visible_biscuit(night) is some(cell) { @paint_biscuit(cell) }
  if outline is some(marked) { @paint_outline(marked) }
  var frame = @frame()
  for who in Sleeper.all { draw_eyes(edit frame, night, who) }
  frame
}

// A pillow or the bottle has a middle, a rim and rounded corners.
type CushionPart = middle | rim

// The part that's at `pixel`, of a cushion that takes up these pixels.
fn cushion_part(cushion: Area, pixel: Cell) -> CushionPart? {
  if not cushion.has(pixel) { return none }
  match edges(cushion, pixel).size {
    0 => :middle
    1 => :rim
    else => none  // The corner is rounded off.
  }
}

fn Picture.paint_cushion(edit self, thing: Thing, area: Area) {
  pixels = pixels_of(area)
  color = palette.fabric(thing)
  for pixel in pixels.cells() {
    match cushion_part(pixels, pixel) {
      some(:middle) => @tint(pixel, color)
      some(:rim) => @tint(pixel, color.mix(palette.black, 18))
      none => {}
    }
  }
}

// A biscuit shows through any blanket, but not through the dog.
fn visible_biscuit(night: Night) -> Cell? {
  cell = try night.bed.bedding.biscuit()
  if night.bed.bodies.covers(:dog, cell) { none } else { cell }
}

// It's shaped like a bone.
fn Picture.paint_biscuit(edit self, cell: Cell) {
  pixels = pixels_of(square(cell))
  for pixel in pixels.cells() {
    within = pixel.minus(pixels.corner)
    if within.x is 0 | 3 or within.y is 1 | 2 { @tint(pixel, palette.fabric(:biscuit)) }
  }
}

// A blanket is a plaid with a hem. Its stripes run both ways, so up to two cross at a pixel.
type BlanketPart = hem | plaid(stripes: Int)

// The part that's at `pixel`, of a blanket that takes up these pixels.
fn blanket_part(blanket: Area, pixel: Cell) -> BlanketPart {
  if not edges(blanket, pixel).is_empty() { return :hem }
  within = pixel.minus(blanket.corner)
  :plaid([within.x, within.y].count(at => at / scale % 2 == 1))
}

fn Picture.paint_blankets(edit self, covers: Bedding, share: palette.Percent) {
  for thing in blankets {
    if covers.area(thing) is some(area) { @paint_blanket(thing, area, share) }
  }
}

fn Picture.paint_blanket(edit self, thing: Thing, area: Area, share: palette.Percent) {
  pixels = pixels_of(area)
  color = palette.fabric(thing)
  for pixel in pixels.cells() {
    match blanket_part(pixels, pixel) {
      :hem => @tint(pixel, color.mix(palette.white, 25), share)
      :plaid(stripes) => @tint(pixel, color.mix(palette.black, 14 * stripes), share)
    }
  }
}

// Where both blankets lie they take alternate pixels, so that neither hides the other.
fn Picture.paint_flat_blankets(edit self, covers: Bedding) {
  lumps = cushions.filter_map(thing => covers.area(thing)).map(area => pixels_of(area))
  for cell in grid.bed_cells {
    layers = blankets.filter(thing => covers.covers(thing, cell))
    if layers.is_empty() { continue }
    for pixel in pixels_of(square(cell)).cells() {
      blanket = layers[(pixel.x + pixel.y) % layers.size]
      area = covers.area(blanket) else panic("it's on the bed")
      patch = patch_at(pixel, pixels_of(area), lumps)
      @tint(
        pixel,
        if blanket is :red_blanket { palette.flat_red(patch) } else { palette.flat_blue(patch) },
      )
    }
  }
}

// `lumps` has the pixels that each cushion takes up.
fn patch_at(pixel: Cell, blanket: Area, lumps: [Area]) -> Patch {
  :plaid(stripes) = blanket_part(blanket, pixel) else return :hem
  if lumps.any(lump => cushion_part(lump, pixel) is not none) { return :lump }
  if stripes == 1 { :dark } else { :light }
}

fn Picture.paint_outline(edit self, outline: Outline) {
  pixels = pixels_of(outline.area)
  color = if outline.fits { palette.fits } else { palette.blocked }
  for pixel in pixels.cells() {
    is_dash = [pixel.x, pixel.y].all(at => at.floor_mod(scale) is 0 | 3)
    if is_dash and not edges(pixels, pixel).is_empty() { @tint(pixel, color) }
  }
}

fn Picture.paint_bodies(edit self, night: Night) {
  for who in Sleeper.all {
    if night.posture(who) is some(posture) { @paint_body(posture) }
  }
}

fn Picture.paint_body(edit self, posture: Posture) {
  parts = posture.parts()
  who = posture.pose.sleeper
  for part in parts {
    match part.flesh {
      :head => @paint_head(who, part.cell, parts)
      :trunk => @paint_trunk(who, part.cell, parts)
      :limb(joint) => @paint_limb(who, part.cell, joint, posture)
    }
  }
}

fn has_trunk(parts: [Part], cell: Cell) -> Bool { parts.has(Part { cell, flesh: :trunk }) }

// A corner is rounded off where the trunk doesn't carry on past it.
fn Picture.paint_trunk(edit self, who: Sleeper, cell: Cell, parts: [Part]) {
  pixels = pixels_of(square(cell))
  for pixel in pixels.cells() {
    open_sides = edges(pixels, pixel).count(side => not has_trunk(parts, cell.plus(side)))
    is_stripe = who is not :dog and pixel.y % 2 == 1  // They wear striped pyjamas.
    color = palette.coat(who).mix(palette.white, if is_stripe { 25 } else { 0 })
    if open_sides < 2 { @tint(pixel, color) }
  }
}

// A limb is two pixels wide, and runs from the middle of its cell to the cell that it hangs from.
fn Picture.paint_limb(edit self, who: Sleeper, cell: Cell, joint: Cell, posture: Posture) {
  is_tip = not posture.parts().any(part => part.flesh is :limb(to) and part.cell.plus(to) == cell)
  is_snout = who is :dog and cell.plus(joint) == posture.head and is_tip
  tip_color = if is_snout { palette.black } else { palette.skin(who) }

  var brush = Area { corner: corner_pixel(cell).plus(Cell { x: 1, y: 1 }), width: 2, height: 2 }
  for stroke in 0..3 {
    color = if is_tip and stroke == 0 { tip_color } else { palette.coat(who) }
    for pixel in brush.cells() { @tint(pixel, color) }
    brush.corner = brush.corner.plus(joint)
  }
}

fn Picture.paint_head(edit self, who: Sleeper, cell: Cell, parts: [Part]) {
  pixels = pixels_of(square(cell))
  neck = grid.sides.first_where(side => has_trunk(parts, cell.plus(side)))
  for pixel in pixels.cells() {
    sides = edges(pixels, pixel)
    color = if who is not :dog {
      if pixel.y - pixels.corner.y < 2 { palette.hair(who) } else { palette.skin(who) }
    } else if neck is some(side) and sides.has(side) {
      palette.collar
    } else {
      palette.coat(who)
    }

    is_corner = sides.size == 2
    if not is_corner { @tint(pixel, color) }
  }
}

fn Picture.frame(self) -> Frame {
  var frame = Frame.new((width, height / 2))
  for row in 0..height / 2 {
    for x in 0..width {
      top = @pixels[2 * row * width + x]
      bottom = @pixels[(2 * row + 1) * width + x]
      frame.put(x, row, "▀", Style { color: top.color(), background: bottom.color() })
    }
  }

  frame
}

fn draw_eyes(edit frame: Frame, night: Night, who: Sleeper) {
  head = night.posture(who)?.head else return
  face = if who is :dog { palette.coat(who) } else { palette.skin(who) }
  style = Style { color: palette.black.color(), background: face.color(), bold: true }
  frame.put(head.x * cell_columns + 1, head.y * cell_rows + 1, looks.eyes(night.stage(who)), style)
}
