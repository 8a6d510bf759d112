#!/usr/bin/env -S python3 -B
"""Listens to the crew's tab, in a browser that makes no sound before a press."""
import os
import sys

sys.path.insert(0, os.path.join(os.path.dirname(__file__), "browser"))
import chromium
from chromium import wait_until
from moles import CODE, Moles, served

faults = []


def reload(moles, tab):
    tab.visit(moles.address)
    tab.wait_for("[aria-label=Sound][aria-pressed=true]")


def wait_for_turn(moles, tab):
    past = moles.turn()["number"] - 1
    wait_until("the turn", lambda: tab.run("document.querySelectorAll('.history li').length") == past)


def wait_to_hear(tab, notes):
    try:
        wait_until(repr(notes), lambda: tab.run("ears.heard()") == notes)
    except AssertionError as error:
        faults.append(f"{error}, and Bo heard {tab.run('ears.heard()')!r}")


def listen(tab):
    """Returns what's played from when the page drew its latest signal, until any four notes would be over."""
    wait_until("a first note", lambda: tab.run("ears.heard()"))
    end = tab.run("ears.time()") + 2
    wait_until("the sound", lambda: tab.run("ears.time()") > end)
    return tab.run("ears.heard()")


# Each of these leaves some sound unplayed or unfinished, or slows the page. It returns the pattern to send next.
def a_signal_was_refused(moles, tab):
    moles.begin_with(CODE["left"], arrives_as=CODE["left"])
    reload(moles, tab)
    wait_until("a sound to be refused", lambda: tab.run("ears.isBlocked()"))
    tab.press("Pick Hold")
    moles.pick("hold", moles.ann)
    wait_until("Bo's pick", lambda: moles.turn()["number"] == 2)
    wait_for_turn(moles, tab)
    return "long short short short"


def a_bump_was_refused(moles, tab):
    moles.begin()
    reload(moles, tab)
    for _ in range(3):
        moles.signal(CODE["left"])
        moles.pick("left")
    tab.wait_for(".thud")
    tab.press("How to play")
    return CODE["lower"]


def the_rope_moved_in_mid_signal(moles, tab):
    moles.begin()
    reload(moles, tab)
    tab.press("How to play")
    moles.signal("long long long long")
    tab.wait_for(".arriving")
    moles.pick("hold")
    wait_for_turn(moles, tab)
    return CODE["lower"]


def sound_was_just_turned_on(moles, tab):
    moles.begin()
    reload(moles, tab)
    for state in ["false", "true"]:
        tab.press("Sound")
        tab.wait_for(f"[aria-label=Sound][aria-pressed={state}]")
    return CODE["lower"]


def the_page_is_busy(moles, tab):
    moles.begin()
    reload(moles, tab)
    tab.press("How to play")
    tab.run("ears.stall(500)")
    return CODE["lower"]


def a_hidden_tab_missed_the_move(moles, tab):
    moles.begin()
    reload(moles, tab)
    tab.press("How to play")
    arrived = moles.signal(CODE["hold"])
    tab.wait_for(".arriving")
    tab.hide()
    listen(tab)
    moles.pick("hold")
    return arrived


def check_next_signal(moles, tab, situation):
    """Whatever came before, once the tab has a signal it plays that, and nothing else."""
    arrived = moles.signal(situation(moles, tab))
    wait_for_turn(moles, tab)
    tab.wait_for(".arriving")
    heard = listen(tab)
    if heard != arrived:
        faults.append(f"{situation.__name__}: {arrived!r} arrived, and Bo heard {heard!r}")
    moles.call_off()


def check_thud(moles, tab, stall):
    """A bump that the browser allows is heard."""
    moles.begin()
    for _ in range(2):
        moles.signal(CODE["left"])
        moles.pick("left")
    reload(moles, tab)
    tab.press("How to play")
    arrived = moles.signal(CODE["left"])
    wait_to_hear(tab, arrived)
    tab.run(f"ears.stall({stall})")
    moles.pick("left")
    wait_to_hear(tab, f"{arrived} thud")
    moles.call_off()


with chromium.started() as browser, served() as printed:
    moles = Moles(printed)
    tab = chromium.Tab(browser, moles.bo, "ears.js")
    tab.visit("/")
    tab.press("Sound")
    wait_to_hear(tab, "short long")
    check_thud(moles, tab, stall=0)
    check_thud(moles, tab, stall=500)
    for situation in [a_signal_was_refused, a_bump_was_refused, the_rope_moved_in_mid_signal,
                      sound_was_just_turned_on, the_page_is_busy, a_hidden_tab_missed_the_move]:
        check_next_signal(moles, tab, situation)

sys.exit("\n".join(faults) or None)
