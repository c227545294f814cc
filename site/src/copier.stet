// The clipboard. It's behind a port, so that a test can refuse, as a browser may.

pub port Copier {
  write(text: Text) within forever -> copied | refused
}

pub data BrowserCopier {}

pub BrowserCopier is Copier {
  fn write(self, text: Text) -> Copier.write {
    // No test can have the real clipboard refuse.
    claim Clipboard.write(text) called
    claim (result == :copied) == (Clipboard.write(text) returned true)

    if await Clipboard.write(text) { :copied } else { :refused }
  }
}
