// When storage is full or a move is dropped, the page says so, and you can play on.
import test_tabs { BrowserTab, css, open_tab, wait }

import ./playing {
  float_to_the_end, mark, open_filled, progress, put, solution, strike, text_of, unsaved_warning,
  while_frozen,
}
import ./sample_links { asks, link_a }
import ./screens { is_on_screen, open_phone, tap_at }

with test_tabs

const dropped = "Move not saved: another tab had changed this table."

fn dismiss_all(tab: BrowserTab) {
  while tab.is_visible("Dismiss") { tab.click("Dismiss") }
}

test "the page says that moves aren't saved, whatever's dismissed, until a save works" {
  tab = open_tab("/")
  tab.set_storage_full(true)
  mark(tab, "IJ")
  expect tab.is_visible(unsaved_warning)
  dismiss_all(tab)
  mark(tab, "DC HI GF")
  wait(1m)
  expect progress(tab) == "5 of 20" and tab.is_visible(unsaved_warning)
  tab.set_storage_full(false)
  mark(tab, "FE")
  expect not tab.is_visible(unsaved_warning)
  tab.reload()
  expect progress(tab) == "7 of 20"
}

type Move = marking | erasing | striking | putting | following_hint | undoing | redoing | clearing

fn make(tab: BrowserTab, move: Move) {
  match move {
    :marking => mark(tab, "BA")
    :erasing => mark(tab, "DC")
    :striking => strike(tab, 1, "J")
    :putting => put(tab, 1, "I")
    :following_hint => for button in ["Hint", "Show me how"] { tab.click(button) }
    :undoing => tab.click("Undo")
    :redoing => tab.click("Redo")
    :clearing => tab.click("Clear the table")
  }
}

// Leaves a table on which every kind of move can be made.
fn prepare(tab: BrowserTab) {
  mark(tab, "DC KL HG FE")
  tab.click("Undo")
}

test "every kind of move says so if storage refuses it, and stops saying so if it's saved" {
  set_time_limit(120s)
  tab = open_tab("/")
  tab.set_storage_full(true)
  prepare(tab)
  dismiss_all(tab)
  is_full = each(true, false)
  tab.set_storage_full(is_full)
  before = tab.stored(:local, "journal")
  make(tab, each(Move.all))
  wait(1m)
  expect (tab.stored(:local, "journal") == before) == is_full
    and tab.is_visible(unsaved_warning) == is_full
}

test "every kind of move says so if it's dropped for another tab's, until a save works" {
  set_time_limit(120s)
  tab = open_tab("/")
  prepare(tab)
  while_frozen(tab, other => mark(other, "BD"))
  before = tab.stored(:local, "journal")
  make(tab, each(Move.all))
  dismiss_all(tab)
  wait(1m)
  expect tab.stored(:local, "journal") == before and tab.is_visible(dropped)
  mark(tab, "AJ")
  expect not tab.is_visible(dropped) and not tab.is_visible(unsaved_warning)
}

test "word of a dropped move doesn't follow you to another lily" {
  tab = open_tab("/")
  while_frozen(tab, other => mark(other, "BD"))
  mark(tab, "BA")
  expect tab.is_visible(dropped)
  tab.click("Next lily")
  expect not tab.is_visible(dropped)
}

test "a tab that another has saved ahead of keeps its moves, and says that they aren't saved" {
  tab = open_tab("/")
  tab.set_storage_full(true)
  mark(tab, "BA")
  dismiss_all(tab)
  tab.set_storage_full(false)
  other = open_tab(link_a)
  mark(tab, "KL")
  expect progress(tab) == "2 of 20" and tab.is_visible(unsaved_warning)
  expect progress(other) == "4 of 20" and not other.is_visible(unsaved_warning)
}

test "with storage full, a link's question brings no warning until its table is used" {
  tab = open_filled()
  tab.set_storage_full(true)
  tab.visit(link_a)
  expect asks(tab) and progress(tab) == "20 of 20" and not tab.is_visible(unsaved_warning)
  tab.click("Use the link’s")
  expect progress(tab) == "4 of 20" and tab.is_visible(unsaved_warning)
  tab.reload()
  expect progress(tab) == "20 of 20" and not tab.is_visible(unsaved_warning)
}

test "unsaved moves last from lily to lily, and going to another saves them once there's room" {
  tab = open_tab("/")
  tab.set_storage_full(true)
  mark(tab, "IJ DC")
  tab.click("Next lily")
  expect progress(tab) == "0 of 18" and tab.is_visible(unsaved_warning)
  tab.click("Previous lily")
  expect progress(tab) == "2 of 20" and tab.is_visible(unsaved_warning)
  tab.set_storage_full(false)
  tab.click("Next lily")
  expect not tab.is_visible(unsaved_warning)
  tab.reload()
  expect text_of(tab, ".lily-name") == "Lily 2"
  tab.click("Previous lily")
  expect progress(tab) == "2 of 20"
}

test "a lily can be played to the end when nothing can be saved" {
  tab = open_tab("/")
  mark(tab, "JI")
  tab.set_storage_full(true)
  mark(tab, solution)
  expect tab.is_visible(unsaved_warning)
  float_to_the_end(tab)
  expect tab.count(css(".heart")) == 1
}

test "a link opens when nothing can be saved" {
  tab = open_tab("/")
  tab.set_storage_full(true)
  tab.visit(link_a)
  expect progress(tab) == "4 of 20"
  expect tab.is_visible(unsaved_warning)
}

test "word that a move isn't saved is on the screen, and moves nothing from under a finger" {
  tab = open_phone()
  tab.set_storage_full(true)
  tap_at(tab, each("#square-0-1", "#layer-0-10"), 300)
  expect is_on_screen(tab, ".unsaved")
}
