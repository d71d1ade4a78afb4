// Adds a variant, or renames or removes one.
import browser
import icons { Icon }
import uploads
import widgets/dialog
import widgets/toasts
import ../address { Name }
import ../edits
import ../mistake { Mistake }
import ../samples { Sample }
import ../theme { Theme }
import ../theme_file
import ./studio

pub type Subject = new | existing(Name)

// What a new variant is copied from.
type Source = shown | sample(Sample) | file

const sources: List<Source> =
  [Source.shown] + Sample.all.map(sample => Source.sample(sample)) + [Source.file]

fn Source.label(self) -> Str {
  match self {
    :shown => "The shown variant"
    :sample(sample) => sample.label
    :file => "A theme file"
  }
}

data ChosenFile { name: Text, text: Text }

var subject: Subject? = none

pub fn open(wanted: Subject) { @subject = wanted }

fn close() { @subject = none }

// Another tab may rename or remove a variant while its form is open. The form then closes, or it
// would open again by itself if the variant came back.
task close_if_gone {
  restart on studio.family

  if @subject is some(:existing(name)) and studio.family.position_of(name) is none { close() }
}

pub view VariantDialog() {
  match @subject {
    some(:new) => <NewVariant/>
    some(:existing(name)) => if studio.family.position_of(name) is some(position) {
      <EditVariant name={name} position={position}/>
    }
    none => {}
  }
}

view NewVariant() {
  var typed = ""
  var picked = 0
  var file: ChosenFile? = none
  var mistake: Text? = none

  live source = sources[@picked]

  action choose(chosen: File) {
    restart if running

    text = await Files.read_text(chosen) else ""
    @file = ChosenFile { name: Files.name(chosen), text }
    @mistake = none
  }

  fn add() {
    var family = copy studio.family
    _ = family.add_variant(edits.tidy_name(@typed), theme_from(@source, @file)) catch found {
      @mistake = found.message
      return
    }

    studio.commit(family)
    studio.show(family.variants[family.variants.size - 1].name)
    close()
  }

  <dialog.Dialog aria-labelledby="variant-title" on.close={close()}>
    <form on.submit={add()} on.input={@mistake = none}>
      <h2 id="variant-title">"New variant"</h2>
      <NameField typed={edit @typed}/>
      <label>
        "Copy from"
        <select aria-label="Copy from" value={edit @picked}>
          for at, choice in sources key at { <option value={at}>{choice.label()}</option> }
        </select>
        <small>"It starts with those formulas, locks and targets, and has its own palette."</small>
      </label>
      if @source == :file {
        <div class="row">
          <uploads.FileButton
            accept=".json"
            multiple={false}
            on.files={for chosen in value { choose(chosen) }}
          >
            <Icon name={icons.folder_open}/>
            "Choose file"
          </uploads.FileButton>
          <span class="muted">{@file?.name else ""}</span>
        </div>
      }
      <Refusal mistake={studio.family.why_full() else @mistake}/>
      <footer>
        <button type="button" on.click={close()}>"Cancel"</button>
        <button class="primary">"Add"</button>
      </footer>
    </form>
  </dialog.Dialog>
}

fn theme_from(source: Source, file: ChosenFile?) -> Theme {
  match source {
    :shown => studio.theme
    :sample(sample) => sample.theme
    :file => theme_file.read_lone_variant(file?.text
      else fail Mistake { message: "Choose a theme file first." })
  }
}

view EditVariant(name: Name, position: Size) {
  var typed = Text(name)
  var mistake: Text? = none

  live is_last = studio.family.variants.size == 1

  fn save() {
    var family = copy studio.family
    _ = family.rename_variant(position, edits.tidy_name(@typed)) catch found {
      @mistake = found.message
      return
    }

    studio.commit(family)
    close()
  }

  fn remove() {
    studio.change(it => it.remove_variant(position))
    close()
    toasts.show("Removed {name}. Undo brings it back.")
  }

  <dialog.Dialog aria-labelledby="variant-title" on.close={close()}>
    <form on.submit={save()} on.input={@mistake = none}>
      <h2 id="variant-title">"Edit variant"</h2>
      <NameField typed={edit @typed}/>
      if @is_last {
        <p class="muted">"This is the only variant, so it can't be removed."</p>
      }
      <Refusal mistake={@mistake}/>
      <footer>
        <button type="button" class="ghost danger" disabled={@is_last} on.click={remove()}>
          "Remove variant"
        </button>
        <button type="button" on.click={close()}>"Cancel"</button>
        <button class="primary">"Save"</button>
      </footer>
    </form>
  </dialog.Dialog>
}

view NameField(edit typed: Text) {
  <label>
    "Name" <input autofocus autocomplete="off" placeholder="light" value={edit @typed}/>
  </label>
}

view Refusal(mistake: Text?) {
  if mistake is some(message) { <p class="alert danger" role="alert">{message}</p> }
}
