// Puts the whole picture together, from back to front.
import browser
import ./fumes
import ./help
import ./lift_car
import ./figure
import ../rules/sky { Sky }
import ./night
import ./shutters
import ../rules/light
import ../rules/tower { Area }
import ../rules/world { World }
import ./brush { Pen }
import ./building
import ./camera
import ./ink
import ./lighting

// What never moves is painted once, on sheets that are the size of the canvas. The night
// builds up on a sheet too, which so far has `night_strokes` strokes on it.
pub type Scene { pen: Pen, view: Area, night: Pen, back: Pen, front: Pen, night_strokes: Int = 0 }

// Sets the canvas to this many pixels, which wipes it.
pub fn Scene.new(canvas: HTMLCanvasElement, width: Int, height: Int) -> Scene {
  scene = Scene {
    pen: pen_for(canvas, width, height),
    view: camera.view_for(F64(width), F64(height)),
    night: pen_for(document.create_element("canvas"), width, height),
    back: pen_for(document.create_element("canvas"), width, height),
    front: pen_for(document.create_element("canvas"), width, height),
  }

  building.paint_back(scene.back)
  building.paint_front(scene.front)
  scene
}

// A pen that draws in the world's units.
fn pen_for(canvas: HTMLCanvasElement, width: Int, height: Int) -> Pen {
  canvas.width = width
  canvas.height = height
  pen = canvas.get_context("2d") else panic("a canvas has a 2D context")
  view = camera.view_for(F64(width), F64(height))
  scale = F64(width) / view.width()
  pen.set_transform(scale, 0, 0, scale, -view.left * scale, -view.top * scale)
  pen.line_cap = :round
  pen.line_join = :round
  pen
}

pub fn Scene.has_size(self, width: Int, height: Int) -> Bool {
  @pen.canvas.width == width and @pen.canvas.height == height
}

pub fn Scene.paint(edit self, world: World) {
  @paint_sky(world.darkness.sky)
  @lay(@back)
  lighting.paint_rooms(@pen, light.by_room(world.darkness))
  ink.paint_stains(@pen, world.darkness.drops)
  ink.paint_pools(@pen, world.darkness, @view)
  fumes.paint(@pen, world.darkness.drops)
  @lay(@front)
  lift_car.paint(@pen, world.lift)
  shutters.paint(@pen, world.windows)
  for person in world.people { figure.paint(@pen, person) }
  ink.paint_carried(@pen, world.darkness.drops)
  for prop in world.props { help.paint_prop(@pen, prop) }
  help.paint_splashes(@pen, world.splashes)
}

fn Scene.paint_sky(edit self, sky: Sky) {
  night.bring_up_to_date(@night, @night_strokes, sky.settled, @view)
  @night_strokes = sky.settled
  @pen.fill_style = brush.paper
  brush.cover(@pen, @view)
  @lay(@night)
  night.paint_bare_paper(@pen, @view)
  night.paint_wisps(@pen, sky, @view)
}

fn Scene.lay(self, sheet: Pen) {
  @pen.save()
  @pen.reset_transform()
  @pen.draw_image(sheet.canvas, 0, 0)
  @pen.restore()
}
