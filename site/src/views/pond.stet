import browser
import ../scene/scenery { Setting }
import ../scene/stage { Resident, Stage }
import ./animation

pub view PondCanvas(setting: Setting, residents: List<Resident>) {
  var stage = Stage(setting)

  fn run(canvas: HTMLCanvasElement) {
    await animation.animate(canvas, (pen, seconds) => {
      @stage.fit(canvas)
      @stage.stock(residents, animation.mold)
      @stage.water.advance(seconds, none)
      @stage.draw(pen)
    })
  }

  <canvas
    class="pond"
    role="img"
    aria-label="A pond with {residents.size} goldfish"
    on.mount={await run(element)}
  ></canvas>
}
