// The yes-or-no questions that the sailor is asked. She can't reach the helm while one is open.
import widgets/dialog

var open_count = 0
pub live is_open = @open_count > 0

pub fn ask(
  question: Str,
  detail: Str,
  accept: Str,
  decline: Str? = none,
  is_destructive: Bool = false,
) -> Bool {
  @open_count += 1
  is_yes = await dialog.confirm(
    question,
    detail: detail,
    accept: accept,
    decline: decline,
    is_destructive: is_destructive,
  )
  @open_count -= 1
  is_yes
}
