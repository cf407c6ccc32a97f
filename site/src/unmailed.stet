// Tells a florist whom they have to reach themselves.
import locale
import widgets/toasts
import ../../src/notices

// Call this after a reopening, new settings, a switch or a change of day. The warning stays while
// they look up each number.
pub fn warn() {
  var names = await Server.notices.unmailed()
  if names.is_empty() { return }
  locale.sort_by(edit names, name => name)
  toasts.show(
    "Not mailed about their new dates, so please tell them yourself: {locale.list(names)}.",
    kind: :warning,
    duration: 0s,
  )
}
