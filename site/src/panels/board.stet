// The board on which she draws a figure of her own, with its tools and its words.
import icons { Icon }
import widgets/dialog
import ../drafting
import ../kit/drawing { fewest_keys, most_keys, most_strokes }
import ../kit/sketch { Tint }
import ../rules/field { Field }
import ../typing { LimitedInput }
import ../wording { fault_text }
import ./slate { Slate, Tool }

pub view Board() {
  sitting = drafting.sitting else return

  <dialog.AlertDialog
    class="board"
    role="dialog"
    aria-labelledby="board-heading"
    on.close={drafting.close()}
  >
    <header>
      <h2 id="board-heading">
        if sitting.opened.name.is_empty() {
          "Draw a figure"
        } else {
          "Redraw {sitting.opened.name}"
        }
      </h2>
      <button class="ghost icon" aria-label="Close the board" on.click={drafting.close()}>
        <Icon name={icons.x}/>
      </button>
    </header>
    <div class="board-body"><Workspace/><Words/></div>
    <footer>
      <div class="refusals" role="alert">
        if not drafting.notice.is_empty() { <p>{drafting.notice}</p> }
        for i, fault in drafting.faults key i { <p>{fault_text(fault)}</p> }
      </div>
      <button class="primary" on.click={drafting.save()}>"Save"</button>
    </footer>
  </dialog.AlertDialog>
}

view Workspace() {
  var tool = Tool.line
  var tint = Tint.indigo

  fn pick(choice: Tint) {
    @tint = choice
    if @tool != :recolor { @tool = :shape }
  }

  <div class="workspace">
    <div class="segmented" role="group" aria-label="Tool">
      for choice in Tool.all {
        <button aria-pressed={@tool == choice} on.click={@tool = choice}>{choice.title}</button>
      }
    </div>
    <div class="tints" role="group" aria-label="Tint">
      for choice in Tint.all {
        <button
          class="plain"
          aria-label={choice.name}
          aria-pressed={@tint == choice}
          style.background-color={choice.color}
          on.click={pick(choice)}
        ></button>
      }
    </div>
    <Slate tool={@tool} tint={@tint}/>
    <p class="hint">
      <span>{@tool.hint}</span>
      <span>"{drafting.drawing.strokes.size} of {most_strokes} strokes"</span>
    </p>
  </div>
}

view Words() {
  drawing = drafting.drawing

  <div class="words">
    <label>
      "Name"
      <Entry field={:name} text={drawing.name} on.input={drafting.set_name(value)}/>
    </label>
    <label>
      "Latin name"
      <Entry field={:latin} text={drawing.latin} on.input={drafting.set_latin(value)}/>
    </label>
    <p class="hint">"Any word will do. Its stars are called by it, as in “3\u{a0}Corvus”."</p>
    <h3>"Its key points"</h3>
    <p class="hint">
      "Mark {fewest_keys} to {most_keys}. Each will stand on a star, and they’re joined in this order."
    </p>
    <ol tabindex="-1">
      for i, key in drawing.keys key i {
        <li>
          <b>"{i + 1}"</b>
          <Entry
            field={:part}
            text={key.part}
            aria-label="What point {i + 1} is"
            placeholder="point {i + 1}"
            on.input={drafting.set_part(i, value)}
          />
          <button
            class="ghost icon"
            aria-label="Remove point {i + 1}"
            on.click={drafting.remove_key(i)}
          >
            <Icon name={icons.trash_2}/>
          </button>
        </li>
      }
    </ol>
  </div>
}

view Entry(field: Field, text: Str, ...LimitedInput) {
  <LimitedInput field={field} text={text} autocomplete="off" .../>
}
