import browser
import ./branch { sodden }
import ./print/camera { Camera }
import ./print/press { Press }
import ./print/scenery { Scenery }
import ./print/spot { Spot }
import ./print/wood
import ./riverbank

fn print_thicket(canvas: HTMLCanvasElement) {
  var press = Press.set_up(canvas) else return
  tangle = riverbank.grow(1).tangle
  (width, height) = Window.size()
  screen = Spot(F64(width), F64(height))
  press.load_sheet(Camera.following(Spot {}, screen), screen)
  scenery.draw_sky(press, 0.0)
  Scenery.around(tangle).draw(press)
  wood.draw_teal(press, tangle)
  wood.draw_pink(press, tangle, sodden)
  scenery.draw_river(press, 0.0)
  wood.draw_marks(press, tangle, sodden)
}

view Page() {
  <main>
    <canvas role="img" aria-label="The thicket" on.mount={print_thicket(element)}></canvas>
  </main>
}
