// The short messages that show over the range.
import widgets/toasts { Kind }

// A message replaces the last one of its kind, so that they can't pile up and reach the controls.
// It needs its button for that, since only a toast that has one goes when its caller is restarted.
pub action show(text: Text, kind: Kind = :info, duration: Duration = 5s) {
  restart if running for kind

  _ = await toasts.show_with_button(text, "OK", kind: kind, duration: duration)
}
