import widgets/toasts { Kind }

// Shows a message until she dismisses it, or the task that's waiting here is stopped. Only a toast
// with a button goes when its task does, so it has an "OK".
pub fn show_until_stopped(message: Str, kind: Kind = :info) {
  _ = await toasts.show_with_button(message, "OK", kind: kind, duration: 0s)
}
