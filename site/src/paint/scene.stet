// Puts the whole picture together, from back to front.
import browser
import ../rules/shift { Shift }
import ../rules/sky { Sky }
import ../rules/specks
import ../rules/tower { Area }
import ../rules/world { World }
import ./brush { Pen, Point }
import ./building
import ./camera
import ./city
import ./figure
import ./fumes
import ./help
import ./ink
import ./lettering
import ./lift_car
import ./lighting
import ./marks
import ./night
import ./night_sheet { NightSheet }
import ./shutters

// What never moves is painted once, on sheets that are the size of the canvas.
pub type Scene { pen: Pen, view: Area, night: NightSheet, back: Pen, front: Pen }

// Sets the canvas to this many pixels, which wipes it.
pub fn Scene.new(canvas: HTMLCanvasElement, width: Int, height: Int) -> Scene {
  view = camera.view_for(F64(width), F64(height))
  scene = Scene {
    pen: pen_for(canvas, width, height),
    view,
    night: NightSheet(new_sheet(width, height), new_sheet(width, height), view),
    back: new_sheet(width, height),
    front: new_sheet(width, height),
  }

  city.paint(scene.back, view)
  building.paint_back(scene.back)
  building.paint_front(scene.front)
  scene
}

fn new_sheet(width: Int, height: Int) -> Pen {
  pen_for(document.create_element("canvas"), width, height)
}

// A pen that draws in the world's units.
fn pen_for(canvas: HTMLCanvasElement, width: Int, height: Int) -> Pen {
  canvas.width = width
  canvas.height = height
  pen = canvas.get_context("2d") else panic("a canvas has a 2D context")
  view = camera.view_for(F64(width), F64(height))
  scale = F64(width) / view.width()
  pen.set_transform(scale, 0, 0, scale, -view.left * scale, -view.top * scale)
  pen.line_join = :bevel
  pen
}

pub fn Scene.has_size(self, width: Int, height: Int) -> Bool {
  @pen.canvas.width == width and @pen.canvas.height == height
}

// A browser that resets its graphics gives each canvas back blank, in its own time, and with its
// pen's transform forgotten. The view has a margin, so `pen_for` never sets the identity.
pub fn Scene.has_been_wiped(self) -> Bool {
  // There's no use in painting until the canvas is back. Not every browser can tell.
  if @pen.is_context_lost() catch _ { false } { return false }
  ([@pen, @back, @front] + @night.pens()).any(pen => pen.get_transform().is_identity)
}

pub fn Scene.paint(edit self, world: World, job: Shift?, brightness: [Int]) {
  @paint_sky(world.darkness.sky)
  if world.darkness.drops.is_empty() { lighting.paint_halo(@pen) }
  lighting.paint_beams(@pen, brightness)
  @lay(@back)
  lighting.paint_rooms(@pen, brightness)
  if job is some(chosen) { marks.paint_marked_rooms(@pen, chosen.terms.goal) }
  ink.paint_stains(@pen, world.darkness.drops)
  ink.paint_pools(@pen, world.darkness, @view)
  fumes.paint(@pen, world.darkness.drops)
  @lay(@front)
  lift_car.paint(@pen, world.lift)
  shutters.paint(@pen, world.windows)
  for person in world.people { figure.paint(@pen, person) }
  ink.paint_carried(@pen, world.darkness.drops)
  for prop in world.props { help.paint_prop(@pen, prop) }
  help.paint_splashes(@pen, world.splashes)
  @paint_words(world)
  marks.paint_rings(@pen, specks.last(world.darkness.drops))
}

// A target in red and white, which shows against both ink and paper.
pub fn Scene.paint_aim(self, aim: Point) {
  for (color, radius) in [(brush.white, 19.0), (brush.vermilion, 14.0), (brush.white, 6.0)] {
    @pen.fill_style = color
    @pen.fill(brush.sparkle(aim, radius))
  }
}

fn Scene.paint_words(self, world: World) {
  if world.darkness.sky.darkness() == 0 { lettering.paint_invitation(@pen, @view) }
  if world.darkness.drops.is_empty() { lettering.paint_seal(@pen, @view) }
  for remark in world.remarks {
    lettering.paint_speech(@pen, world.people[remark.speaker], remark.words, @view)
  }
}

fn Scene.paint_sky(edit self, sky: Sky) {
  @night.update(sky.settled)
  @lay(@night.picture())
  night.paint_bare_paper(@pen, @view)
  night.paint_wisps(@pen, sky, @view)
}

fn Scene.lay(self, sheet: Pen) {
  @pen.save()
  @pen.reset_transform()
  @pen.draw_image(sheet.canvas, 0, 0)
  @pen.restore()
}
