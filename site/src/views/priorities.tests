import test_tabs { BrowserTab, css, open_tab, role }
import ../helpers {
  call_with_bea, choice_text, choose, five_messages, march, opened_on, plan_for, plan_for_me,
  proposed, question, reopened_after, saved_without_ranks, set_kept, set_rank, status_of, store,
  stored, totals, until, with_five_waiting,
}

with test_tabs

// Each sender's rank, and then what's kept.
fn priorities(tab: BrowserTab) -> List<Text> {
  plan_for_me(tab)
  tab.click("Ranks and what to keep")
  found = tab.texts(css(".senders :is(b, [aria-pressed=true])")) + [tab.value("Keep past port")]
  tab.click("Close")
  found
}

test "a proposal goes by what he keeps and who's First, but his own choice doesn't" {
  tab = with_five_waiting()
  plan_for_me(tab)
  set_kept(tab, "50")
  expect proposed(tab)
    == ["Meme: Full size", "Roof: Full size", "Dance: Smaller", "Karaoke: Smaller"]
  expect totals(tab) == [
    "140 MB in all, or 28 min of video calling",
    "60 MB would last past port, and you asked to keep 50 MB",
  ]

  set_rank(tab, "Bea", "First")
  expect proposed(tab) == ["Recital: Smaller", "Meme: Smaller", "Dance: Smaller"]
  expect totals(tab) == [
    "150 MB in all, or 30 min of video calling",
    "50 MB would last past port, and you asked to keep 50 MB",
  ]
  expect tab.count(css(".planner .alert")) == 0

  tab.click("Accept this plan")
  expect choice_text(tab, "Roof", "smaller").last() == "From spare data"
  choose(tab, "Roof", "smaller")
  expect question(tab) == "" and status_of(tab, "Roof").starts_with("Scheduled")
}

fn without_recital(on_a: Int) -> BrowserTab {
  messages = five_messages().filter(it => it.title != "Recital")
  tab = opened_on([until("A", on_a, 4), until("B", 200, 20)], [], messages)
  plan_for_me(tab)
  set_rank(tab, "Chat", "Last")
  tab
}

test "a Last sender only gets data that would expire" {
  tab = without_recital(100)
  expect tab.texts(css(".proposed small"))
    == ["Full size · 50 MB · Today", "Full size · 30 MB · Tomorrow", "Smaller · 20 MB · Wed 3 Mar"]
  expect proposed(tab) == ["Roof: Full size", "Meme: Full size", "Dance: Smaller"]
  expect totals(tab)[1] == "200 MB would last past port"
}

test "what comes back from waiting goes by the ranks" {
  tab = without_recital(50)
  expect tab.texts(css(".offer")) == ["Roof from Liza (full size, 50 MB)"]
  set_rank(tab, "Chat", "Usual")
  expect tab.texts(css(".offer"))
    == ["Meme from Chat (full size, 30 MB)", "Dance from Chat (smaller, 20 MB)"]
}

test "expiring data is proposed even if a call is short, and less lasts than he keeps" {
  var messages = five_messages().filter(it => it.sender == "Chat")
  messages[0].status = :scheduled(:full, march(3))
  tab = opened_on([until("A", 100, 4), until("B", 60, 20)], [call_with_bea()], messages)
  plan_for_me(tab)
  set_kept(tab, "50")
  expect proposed(tab) == ["Dance: Smaller", "Karaoke: Smaller"]
  expect tab.texts(css(".proposed small"))
    == ["Smaller · 20 MB · Today", "Smaller · 40 MB · Tomorrow"]

  tab.click("Accept this plan")
  expect question(tab) == "" and tab.is_visible("Data for only 12 of 20 min")
  expect plan_for(tab, "Wed 3 Mar") == ["Meme", "Full size · 30 MB from A"]
  expect plan_for(tab, "Thu 4 Mar")[0] == "10 MB would expire unused"
}

test "an older voyage opens with everyone Usual, and keeps the ranks and the amount that he sets" {
  tab = open_tab("/")
  store(tab, saved_without_ranks)
  tab.reload()
  expect priorities(tab) == ["Bea", "Usual", "Liza", "Usual", "0 MB"]
  plan_for_me(tab)
  set_rank(tab, "Bea", "First")
  set_kept(tab, "50")
  tab.reload()
  expect priorities(tab) == ["Bea", "First", "Liza", "Usual", "50 MB"]

  tab.click("Add message")
  tab.type("What is it?", "Medal")
  tab.type("From", " bea ")
  tab.type("Full size", "8")
  tab.click("Save message")
  expect priorities(tab) == ["Bea", "First", "Liza", "Usual", "50 MB"]
  expect tab.texts(css(".message .rank")) == ["Ranked First", "Ranked First"]

  in_port = reopened_after(tab, 14)
  plan_for_me(in_port)
  expect in_port.texts(css(".planner .blank"))
    == ["There’s nothing to propose. You’re in port, so look for Wi-Fi."]
  expect in_port.texts(css(".staying b")) == ["Recital", "Medal"]
}

test "a rank and an amount move no message, and are each one step to undo" {
  tab = with_five_waiting()
  plan_for_me(tab)
  set_rank(tab, "Liza", "Usual")
  set_rank(tab, "Chat", "Last")
  set_kept(tab, "1 GB")
  tab.click("Close")
  expect tab.texts(css(".tally")) == ["5 waiting, 0 scheduled"]
  expect priorities(tab) == ["Bea", "Usual", "Chat", "Last", "Liza", "Usual", "1,000 MB"]
  tab.click("Undo")
  expect priorities(tab) == ["Bea", "Usual", "Chat", "Last", "Liza", "Usual", "0 MB"]
  tab.click("Undo")
  expect priorities(tab)[3] == "Usual" and tab.is_disabled("Undo")
}

test "an amount that can't be read is pointed out before any proposal can be accepted" {
  tab = with_five_waiting()
  plan_for_me(tab)
  set_kept(tab, "lots")
  expect tab.texts(role(:alert)) == ["Write a size, such as 12.5 MB or 1 GB."]
  expect not tab.is_visible("Accept this plan")
  tab.type("Keep past port", "200")
  tab.click("Save amount")
  expect totals(tab) == ["200 MB would last past port, and you asked to keep 200 MB"]
}

test "the amount follows another tab's change, and doesn't put the old one back" {
  (tab, other) = (with_five_waiting(), open_tab("/"))
  plan_for_me(tab)
  tab.click("Ranks and what to keep")
  plan_for_me(other)
  set_kept(other, "50")
  expect tab.value("Keep past port") == "50 MB"
  tab.click("Proposal")
  expect totals(tab)[1] == "60 MB would last past port, and you asked to keep 50 MB"
}

test "an amount that he's typed isn't lost if he closes the dialog without saving" {
  tab = with_five_waiting()
  plan_for_me(tab)
  tab.click("Ranks and what to keep")
  tab.type("Keep past port", "50")
  tab.click("Close")
  expect priorities(tab).last() == "50 MB"
}

test "an amount isn't saved over one that this tab hasn't heard of" {
  (tab, other) = (with_five_waiting(), open_tab("/", browser: "phone"))
  store(other, stored(tab))
  plan_for_me(other)
  set_kept(other, "50")
  plan_for_me(tab)
  tab.click("Ranks and what to keep")
  store(tab, stored(other), is_heard: false)
  tab.type("Keep past port", "10")
  tab.press("enter")
  expect tab.value("Keep past port") == "50 MB"
  expect stored(tab) == stored(other)
}
