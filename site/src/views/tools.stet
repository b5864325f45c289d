// What a click on a fish does.
import icons { Icon }
import ./undo { UndoButton, UndoNote }

pub table Tool | label: Str | keys: Str | hint: Str {
  inspect      | "Inspect"  | "i"       | "Pick a fish, in the pond or below, to lift it into the bowl."
  keep         | "Keep"     | "k"       | "Pick the fish you hope to keep. Pick again to undo."
  offer        | "Offer"    | "o"       | "Pick fish to offer to the neighbors. Pick again to undo."
}

pub var in_hand = Tool.inspect

pub fn take_up(tool: Tool) { @in_hand = tool }

pub view Toolbar() {
  <div class="row toolbar">
    <div class="segmented" role="group" aria-label="What picking a fish does">
      for tool in Tool.all {
        <button
          aria-pressed={tool == @in_hand}
          aria-keyshortcuts={tool.keys}
          data-tip={tool.label}
          data-tip-keys={tool.keys.upper_ascii()}
          on.click={take_up(tool)}
        >
          match tool {
            :inspect => <Icon name={icons.search}/>
            :keep => <Icon name={icons.star}/>
            :offer => <Icon name={icons.gift}/>
          }
          {tool.label}
        </button>
      }
    </div>
    <UndoButton/>
    <div class="hints">
      <span class="muted">{@in_hand.hint}</span>
      <UndoNote/>
    </div>
  </div>
}
