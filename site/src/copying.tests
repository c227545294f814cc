import test_tabs { css, open_tab, role, wait }

with test_tabs

test "only the latest copy is confirmed, and for two seconds" {
  tab = open_tab("/?bulletin=pig-weds-nasa-again")
  tab.click("Copy text")
  wait(1500ms)
  tab.click("Copy link")
  wait(1900ms)
  expect tab.texts(css(".confirmation p")) == ["Link copied"]
  wait(200ms)
  expect tab.count(css(".confirmation p")) == 0
}

type FussyCopier { is_willing: Bool = false }

FussyCopier is Copier {
  fn write(self, _text: Text) -> Copier.write {
    if @is_willing { :copied } else { :refused }
  }
}

test "a refused copy says so, and can be tried again" with Copier = FussyCopier {} {
  (button, success) = each(("Copy text", "Transcript copied"), ("Copy link", "Link copied"))
  tab = open_tab("/?bulletin=pig-weds-nasa-again")
  tab.click(button)
  expect tab.is_visible("Copy it by hand") and not tab.is_visible(success)
  tab.click("Done")
  expect tab.texts(css(".stories p")) == ["PIG WEDS NASA AGAIN."]

  Copier.is_willing = true
  tab.click(button)
  expect tab.is_visible(success)
}

test "a link that can't be copied is shown" with Copier = FussyCopier {} {
  tab = open_tab("/?bulletin=pig-weds-nasa-again")
  tab.click("Copy link")
  expect tab.screen().contains(Copier.write.calls[0].args.text)
}

test "whatever the clipboard refuses is offered, with the focus" with Copier = FussyCopier {} {
  set_time_limit(2m)
  tab = open_tab("/?bulletin={"pig-weds-sues-nasa-again-".repeat(each(0, 80))}my")
  buttons = tab.texts(css(".sheet button")).filter(label => label.starts_with("Copy"))
  for i, button in buttons {
    tab.press_in(button, "enter")
    expect tab.count(role(:field)) == 1 and tab.is_focused(role(:field))
    expect tab.value(role(:field)) == Copier.write.calls[i].args.text
    tab.press("escape")
    expect tab.is_focused(button)
  }

  expect Copier.write.calls.size == 2
}
