// A close look at one fish.
import browser
import widgets/dialog
import ../game
import ../rules/calendar { Week }
import ../rules/fish { Fish, Plan }
import ../rules/judging { clear_variety }
import ../rules/look { Look }
import ../scene/bowl as glazed_bowl
import ../scene/comet { Sprite }
import ./animation
import ./portrait { describe }

// One of this summer's fish as it is today, which the keeper can then mark.
pub view FryInBowl(fish: Fish, week: Week, on.close) {
  live look = fish.look(week)

  fn decide(plan: Plan) {
    game.set_plan(fish.id, plan)
    on.close()
  }

  <Bowl name={fish.name} look={@look} on.close={on.close()}>
    if clear_variety(@look) is some(variety) { <p class="variety">{variety.label}</p> }
    <dl class="facts measurements">
      <div><dt>"Body"</dt><dd>"{@look.length} mm"</dd></div>
      <div><dt>"Tail"</dt><dd>"{@look.tail}% of the body"</dd></div>
    </dl>
    <p class="muted">{remark(@look)}</p>
    <div class="row">
      <button on.click={decide(:keep)}>"Keep it"</button>
      <button on.click={decide(:offer)}>"Offer it"</button>
      <button class="ghost" autofocus on.click={on.close()}>"Put it back"</button>
    </div>
  </Bowl>
}

pub view Bowl(name: Str, look: Look, children: view(), on.close) {
  var sprite = Sprite(animation.mold, look)
  var time = 0.0

  fn run(canvas: HTMLCanvasElement) {
    await animation.animate(canvas, (pen, seconds) => {
      if @sprite.needs_repainting(look) { @sprite = Sprite(animation.mold, look) }
      @time += seconds
      glazed_bowl.draw(pen, @sprite, @time)
    })
  }

  <dialog.Dialog class="close-look" aria-label="{name} in the bowl" on.close={on.close()}>
    <canvas
      class="bowl"
      role="img"
      aria-label={describe(look)}
      on.mount={await run(element)}
    ></canvas>
    <div class="notes">
      <h2>{name}</h2>
      <Coloring look={look}/>
      children()
    </div>
  </dialog.Dialog>
}

view Coloring(look: Look) {
  <div class="shades">
    for (shade, percent) in look.percentages() key shade {
      <span class="shade-{shade.name}" style.width="{percent}%"></span>
    }
  </div>
  <p class="coloring">{describe(look)}</p>
}

fn remark(look: Look) -> Str {
  remark_on(look.count(:red), look.count(:white), look.count(:bronze))
}

table remark_on(red: Int, white: Int, bronze: Int) -> Str {
  0 | 0 | _ => "Not a scale has turned yet. There's only its size and its tail to go by."
  _ | _ | 0 => "The last of the bronze has gone. This is the pattern it will keep."
  _ | 0 | _ => "Only red so far. Any white that it has is still under the bronze."
  0 | _ | _ => "Only white so far. Any red that it has is still under the bronze."
  _ | _ | _ => "Both colors are showing, and whatever shows is there for good."
}
