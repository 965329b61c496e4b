// The dialog for adding a language, or changing its name or alphabet.
import text_search
import widgets/combobox
import widgets/dialog
import ./alphabet { Alphabet }
import ./desk
import ./entry { tidy }
import ./filing { Language }
import ./presets { Preset }

pub view LanguageDialog(language: Language, on.close) {
  var draft = language
  var problem: Text? = none

  live is_new = not desk.library.languages.any(other => other.id == language.id)
  live suggestions = Preset.all.filter(preset => {
    desk.library.language_named(preset.label) is none
      and text_search.contains(preset.label, @draft.name)
  })

  // Typing a known language's name in full is as good as picking it.
  fn rename(name: Str) {
    @draft.name = name
    if not @draft.alphabet.is_blank() { return }
    if Preset.from_name(name.trim().lower_ascii()) is some(preset) {
      @draft.alphabet = preset.letters
    }
  }

  fn submit() {
    entered = Language { ..@draft, name: tidy(@draft.name) }
    @problem = desk.library.objection_to(entered)
    if @problem is not none { return }
    desk.edit_library(library => library.put_language(entered))
    on.close()
  }

  fn remove() {
    desk.edit_library(library => library.languages.retain(other => other.id != language.id))
    on.close()
  }

  <dialog.AlertDialog aria-labelledby="language-form-title" on.close={on.close()}>
    <form on.submit={submit()}>
      <h2 id="language-form-title">
        if @is_new { "Add a language" } else { "Change this language" }
      </h2>
      <label>
        "Name"
        <combobox.Combobox
          text={@draft.name}
          options={@suggestions}
          on.input={rename(value)}
          on.pick={(@draft.name, @draft.alphabet) = (value.label, value.letters)}
        >
          view row(preset) { {preset.label} }
        </combobox.Combobox>
      </label>
      <label>
        "Alphabet" <textarea spellcheck="false" value={edit @draft.alphabet}></textarea>
      </label>
      <small>
        "Put spaces between the letters. Capitals may be included, as in Aa Bb Cc. "
        "Write ch for a letter of two characters, and a=ä for letters that file as one."
      </small>
      <Letters entered={@draft.alphabet}/>
      if @problem is some(message) { <p class="alert danger" role="alert">{message}</p> }
      <footer>
        if not @is_new and desk.library.can_remove_language(language.id) {
          <button type="button" class="ghost danger" on.click={remove()}>"Remove"</button>
        }
        <button type="button" on.click={on.close()}>"Close"</button>
        <button class="primary">"Save"</button>
      </footer>
    </form>
  </dialog.AlertDialog>
}

// The alphabet as it was understood, with a box for each place in the order.
pub view Letters(entered: Str) {
  <span class="letters">
    for at, group in Alphabet.read(entered).groups() key at { <span>{group.join(" ")}</span> }
  </span>
}
