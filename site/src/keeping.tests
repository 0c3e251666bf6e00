// Which days are kept, and the streak that they make. The clock starts on 1 March 2027, at 09:00.
import random
import test_tabs { BrowserTab, css, open_blank_tab, open_tab, wait }
import ./playing {
  follow_hints, march_1, march_2, marked_best, saved_text, show_tree, stamp, store_album, streak,
  title, todays_recipe, write,
}

with test_tabs

// These meet the targets of 1 to 4 March.
const answers: List<Text> = [
  "peat neat peal",
  "bars bays bare says",
  "rats bats rams bets ramp",
  "rigs rids rims digs ride rams",
]

const question = "This gives up today’s streak. Look anyway?"

fn is_answer_shown(tab: BrowserTab) -> Bool { tab.is_visible("Back to my tree") }

test "the streak is the kept days in a row, up to today or yesterday" {
  set_time_limit(120s)
  tab = open_tab("/?day=today")
  expect streak(tab) == "Streak: 0 days"
  write(tab, answers[0])
  wait(24h)
  tab.reload()
  expect title(tab) == "2 March 2027" and streak(tab) == "Streak: 1 day"
  follow_hints(tab, 4)
  expect streak(tab) == "Streak: 2 days" and marked_best(tab) == "4 with 4 hints"
  wait(24h)
  expect streak(tab) == "Streak: 2 days"
  wait(24h)
  expect streak(tab) == "Streak: 0 days"
  tab.visit("/?day=2027-03-03")
  write(tab, answers[2])
  expect stamp(tab) == "On target" and streak(tab) == "Streak: 0 days"
  tab.visit("/?day=today")
  write(tab, answers[3])
  expect streak(tab) == "Streak: 1 day"
}

test "the streak is in the tin and on every daily, and not on a recipe" {
  tab = open_tab("/?day=today")
  write(tab, answers[0])
  tab.visit("/?day=2027-01-01")
  expect streak(tab) == "Streak: 1 day"
  tab.visit("/")
  expect streak(tab) == ""
  tab.click("Recipes")
  expect tab.texts(css("dialog .streak")) == ["Streak: 1 day"]
}

test "a card that's written after midnight earns a stamp, but keeps neither day" {
  tab = open_blank_tab()
  wait(14h + 59m)
  tab.visit("/?day=today")
  write(tab, "peat neat")
  wait(2m)
  write(tab, "peal")
  expect title(tab) == "1 March 2027" and stamp(tab) == "On target"
  expect streak(tab) == "Streak: 0 days"
  tab.click("Recipes")
  tab.click(todays_recipe)
  expect title(tab) == "2 March 2027"
}

test "a tree that's over target keeps nothing until it's trimmed, and then the day stays kept" {
  tab = open_tab("/?day=today")
  write(tab, "peat neat meat peal")
  expect stamp(tab) == "All joined" and streak(tab) == "Streak: 0 days"
  tab.press_in(each("Tidy up", "Remove MEAT"), "enter")
  expect streak(tab) == "Streak: 1 day"
  tab.click(each("Undo", "Start over"))
  tab.reload()
  expect streak(tab) == "Streak: 1 day"
}

test "today's cousins keep the day by any address, but only in the same order" {
  (cousins, shown) = each((march_1, "Streak: 1 day"), ("PEAR-REAR-HEAR-NEWT-TEAL", ""))
  (daily, tab) = (open_tab("/?day=today"), open_tab("/?cousins={cousins}"))
  write(tab, answers[0])
  expect stamp(tab) == "On target" and streak(tab) == shown
  expect streak(daily) == if cousins == march_1 { "Streak: 1 day" } else { "Streak: 0 days" }
}

test "tomorrow's cousins keep nothing until a move is made on the day" {
  tab = open_tab("/?cousins={march_2}")
  write(tab, answers[1])
  wait(24h)
  tab.visit("/?day=today")
  expect stamp(tab) == "On target" and streak(tab) == "Streak: 0 days"
  tab.click("Start over")
  tab.click(each("Undo", "Back to my best"))
  expect streak(tab) == "Streak: 1 day"
}

test "an answer that was seen the day before, in another order, loses the day" {
  tab = open_tab("/?cousins=BATS-HARE-SAWS-PAYS-OARS")
  tab.click(show_tree)
  wait(24h)
  tab.visit("/?day=today")
  write(tab, answers[1])
  expect marked_best(tab) == "4 after seeing the answer" and streak(tab) == "Streak: 0 days"
}

test "a move that's refused because another tab has played keeps nothing" {
  tab = open_tab("/?day=today")
  write(tab, "peat neat")
  store_album(tab, `{"attempts":{}}`, is_heard: false)
  write(tab, "peal")
  expect stamp(tab) == "" and streak(tab) == "Streak: 0 days"
}

test "declining to look changes nothing, and once the day is kept there's no question" {
  tab = open_tab("/?day=today")
  write(tab, "peat")
  (shown, saved) = (tab.screen(), saved_text(tab))
  tab.click(show_tree)
  expect tab.is_visible(question) and not is_answer_shown(tab)
  if each(true, false) { tab.click("Keep trying") } else { tab.press("escape") }
  expect tab.screen() == shown and saved_text(tab) == saved
  write(tab, "neat peal")
  expect marked_best(tab) == "3 unaided" and streak(tab) == "Streak: 1 day"
  tab.click(show_tree)
  expect is_answer_shown(tab) and not tab.is_visible(question)
  tab.click("Start over")
  expect streak(tab) == "Streak: 1 day"
}

test "looking gives up the day, whatever the address, and is only asked about once" {
  tab = open_tab(each("/?day=today", "/?cousins={march_1}", "/?cousins=PEAR-REAR-HEAR-NEWT-TEAL"))
  tab.click(show_tree)
  tab.click("Look anyway")
  expect is_answer_shown(tab)
  tab.visit("/?day=today")
  tab.click(show_tree)
  expect is_answer_shown(tab)
  write(tab, answers[0])
  expect marked_best(tab) == "3 after seeing the answer" and streak(tab) == "Streak: 0 days"
}

test "a past day's answer shows without a question, and doesn't cost today" {
  tab = open_tab("/?day=today")
  wait(24h)
  tab.click(show_tree)
  expect is_answer_shown(tab)
  tab.visit("/?day=today")
  write(tab, answers[1])
  expect streak(tab) == "Streak: 1 day"
}

test "the answer for fewer or more than today's cousins shows without a question, and isn't help" {
  tab = open_blank_tab()
  for cousins in ["NEWT-TEAL-PEAR", "{march_1}-DEAR"] {
    tab.visit("/?cousins={cousins}")
    tab.click(show_tree)
    expect tab.is_visible("One way to do it with 3 lost cards") and not tab.is_visible(question)
  }

  tab.visit("/?day=today")
  write(tab, answers[0])
  expect marked_best(tab) == "3 unaided" and streak(tab) == "Streak: 1 day"
}

test "Show me asks too, if the target was met before the day" {
  tab = open_tab("/?cousins=LETS-OATS-NAPS-LAMP-RAPS")
  write(tab, answers[2])
  wait(48h)
  tab.click("Show me")
  expect tab.is_visible(question)
  tab.click("Look anyway")
  expect tab.is_visible("One way to do it with 3 lost cards")
}

// Days are counted from 1 March. `open` is the one whose daily is on the page.
data Diary { today: Int = 0, open: Int = 0, kept: List<Int> = [], seen: List<Int> = [] }

fn Diary.could_keep(self) -> Bool {
  @open == @today and not @kept.has(@today) and not @seen.has(@today)
}

fn Diary.streak(self) -> Int {
  var days = 0
  for day in 0..=@today {
    if @kept.has(day) { days += 1 } else if day < @today { days = 0 }
  }

  days
}

type Step = meet_target | look | sleep | open_today | open_any_day

const steps: List<Step> = Step.all + List.filled(2, Step.meet_target) + [Step.open_today]

fn Diary.take_step(edit self, tab: BrowserTab, edit rng: random.Rng) {
  match rng.choice(steps) else panic("there are steps") {
    :meet_target => {
      if tab.is_enabled("Start over") { tab.click("Start over") }
      write(tab, answers[@open])
      if @could_keep() { @kept.push(@today) }
    }
    :look => {
      tab.click(show_tree)
      expect tab.is_visible(question) == @could_keep()
      if @could_keep() and rng.below(2) == 0 { return tab.click("Keep trying") }
      if @could_keep() { tab.click("Look anyway") }
      tab.click("Back to my tree")
      @seen.push(@open)
    }
    :sleep => if @today + 1 < answers.size {
      wait(24h)
      @today += 1
    }
    :open_today => {
      tab.click("Recipes")
      tab.click(todays_recipe)
      @open = @today
    }
    :open_any_day => {
      @open = rng.below(@today + 1)
      tab.visit("/?day=2027-03-0{@open + 1}")
    }
  }
}

test "over four days of play, the streak and the question follow a plain diary" {
  set_time_limit(120s)
  var rng = random.new(each(0..8)), diary = Diary {}
  tab = open_tab("/?day=today")
  for _ in 0..25 {
    diary.take_step(tab, edit rng)
    expect title(tab) == "{diary.open + 1} March 2027"
    expect streak(tab) == "Streak: {diary.streak().with_noun("day", "days")}"
  }
}
