// The question that comes before the doodler's own beast is replaced.
import widgets/dialog { AlertDialog }
import ./bestiary

pub type Answer = replace | add_first

// It stays on show after an answer, in case adding is refused and it has to be asked again.
type Stage = closed | asking | answered(Answer)

var stage = Stage.closed

pub live is_open = @stage is not :closed

// There's no answer for Keep it, which stops whoever is asking.
pub fn ask() -> Answer {
  if @stage is :closed { bestiary.forget_notice() }
  @stage = :asking
  await until @stage is :answered(_)
  :answered(answer) = @stage else panic("that's what was waited for")
  answer
}

pub fn close() { @stage = :closed }

pub view Question(on.keep) {
  live is_adding = @stage is :answered(_)

  <AlertDialog
    class="confirm"
    aria-labelledby="question"
    aria-describedby="question-detail"
    on.close={on.keep()}
  >
    <h2 id="question">"Replace your beast?"</h2>
    <p id="question-detail">
      "Undo can bring it back for now, but it will be gone for good after a reload, unless you add "
      "it to the bestiary."
    </p>
    if not @is_adding and bestiary.notice is some(notice) and notice.is_warning {
      <p class="alert danger" role="alert">"{notice.text} Nothing was replaced."</p>
    }
    <div class="confirm-buttons">
      <button autofocus on.click={on.keep()}>"Keep it"</button>
      <button class="danger" disabled={@is_adding} on.click={@stage = :answered(:replace)}>
        "Replace it"
      </button>
      <button class="primary" aria-busy={@is_adding} on.click={@stage = :answered(:add_first)}>
        "Add it and replace"
      </button>
    </div>
  </AlertDialog>
}
