// The icons that stand for each kind of message and call.
import icons
import ../rules/call { CallKind }
import ../rules/message { MessageKind }

pub fn message_icon(kind: MessageKind) -> icons.Drawing {
  match kind {
    :photo => icons.image
    :voice_note => icons.mic
    :video => icons.clapperboard
  }
}

pub fn call_icon(kind: CallKind) -> icons.Drawing {
  match kind {
    :video => icons.video
    :voice => icons.phone
  }
}
