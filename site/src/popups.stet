// Which popup is open. The river stands still while one is.
import widgets/dialog

pub type Popup = box | help | question

pub var shown: Popup? = none
pub live is_open = @shown is not none

// The question is opened only by asking it.
pub fn open_box() { @shown = :box }
pub fn open_help() { @shown = :help }

// The focus goes to the river, so that Space tosses and doesn't open the popup again.
pub fn close() {
  @shown = none
  Window.focus("river")
}

pub fn ask_to_throw_out() -> Bool {
  @shown = :question
  is_sure = await dialog.confirm(
    "Throw out this dozen?",
    accept: "Throw it out",
    decline: "Keep frying",
    is_destructive: true,
  )

  close()
  is_sure
}
