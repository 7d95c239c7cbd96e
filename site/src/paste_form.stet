// The form into which entries are pasted. It says how it reads them before anything is saved.
import uploads
import widgets/dialog
import widgets/toasts
import ./changes
import ./dates { Order }
import ./diary { Passage }
import ./draft { Draft }
import ./pasting { Leftover }

const example = """
  4 March 2019
  Met Marta at the market. She was arguing with a cheese.

  2019-03-05: Rain. Thought about Marta.
  """

const leftovers_listed = 3

// What's been pasted is still there if the form is closed by mistake.
var draft = Draft()
var chosen_order: Order? = none

// All the files are read before the draft changes, since each change has the whole draft read
// again.
action open_files(files: List<File>) {
  queue if running

  var texts = List<Text?>()
  for file in files { texts.push(await Files.read_text(file)) }

  var refused = List<Text>()
  for at, file in files {
    name = Files.name(file)
    is_added = texts[at] is some(text) and @draft.add_file(name, text)
    if not is_added { refused.push(name) }
  }

  first = refused.first() else return
  others = if refused.size > 1 { " and {refused.size - 1} more" } else { Text("") }
  toasts.show(
    "Left out {first}{others}. A file has to be plain text that begins with a date.",
    kind: :warning,
  )
}

pub view PasteForm(on.close) {
  live day_first = @draft.read(:day_first)
  live month_first = @draft.read(:month_first)
  live order_matters = @day_first != @month_first
  live order = @chosen_order else pasting.likelier_order(@day_first, @month_first)
  live needs_order = @order_matters and @order is none
  live paste = if @order == Order.month_first { @month_first } else { @day_first }
  live can_add = not @needs_order and not @paste.passages.is_empty()

  fn add() {
    if not @can_add { return }
    changes.add(@paste.passages)

    // What's left is still to be read in this order, though it may no longer show which that is.
    @chosen_order = if @paste.leftovers.is_empty() { none } else { @order }
    @draft.hand_back(@paste.leftovers)
    if @draft.text.is_empty() { on.close() }
  }

  <dialog.Dialog class="paste" aria-label="Paste your entries" on.close={on.close()}>
    <form on.submit={add()}>
      <h2>"Paste your entries"</h2>
      <p class="muted">
        "Begin each one with its date. They stay in this browser, and are never sent anywhere."
      </p>
      <uploads.DropZone on.files={open_files(value)}>
        <textarea
          aria-label="Dated entries"
          placeholder={example}
          spellcheck="false"
          autofocus
          value={@draft.text}
          on.input={@draft.rewrite(value)}
        ></textarea>
      </uploads.DropZone>
      if @order_matters { <OrderChoice order={@order}/> }
      if not @needs_order {
        <Preview passages={@paste.passages}/>
        <Leftovers leftovers={@paste.leftovers}/>
      }
      <footer>
        <uploads.FileButton
          class="open-files"
          accept=".txt,.md,text/*"
          on.files={open_files(value)}
        >
          "Open text files"
        </uploads.FileButton>
        <button type="button" on.click={on.close()}>"Close"</button>
        <button class="primary" disabled={not @can_add}>"Add to my diary"</button>
      </footer>
    </form>
  </dialog.Dialog>
}

view OrderChoice(order: Order?) {
  <fieldset>
    <legend>"What do you mean by a date like 4/3/2019?"</legend>
    for choice in Order.all {
      <label>
        <input
          type="radio"
          name="order"
          checked={order == choice}
          on.change={@chosen_order = choice}
        />
        match choice {
          :day_first => "4 March"
          :month_first => "April 3"
        }
      </label>
    }
  </fieldset>
}

view Preview(passages: [Passage]) {
  live days = passages.map(passage => passage.date)

  <p class="preview" role="status">
    if @days.min() is some(first) and @days.max() is some(last) {
      if first == last {
        "1 entry, for {dates.long(first)}."
      } else {
        "{Set.of(@days).size.with_commas()} entries, from {dates.long(first)} to {dates.long(last)}."
      }
    }
  </p>
}

view Leftovers(leftovers: [Leftover]) {
  if leftovers.is_empty() { return }
  <div class="leftovers">
    <p>"Some of this can’t be dated, so it will stay here for you to mend."</p>
    <ul>
      for at, leftover in leftovers[..min(leftovers.size, leftovers_listed)] key at {
        <li>"“{leftover.text.cut('\n').0.trim().first_chars(48)}” {leftover.trouble.reason}."</li>
      }
      if leftovers.size > leftovers_listed {
        <li>"And {leftovers.size - leftovers_listed} more."</li>
      }
    </ul>
  </div>
}
