#!/usr/bin/env -S python3 -B
"""Listens to the crew's tab, in a browser that makes no sound before a press."""
import os
import sys

sys.path.insert(0, os.path.join(os.path.dirname(__file__), "browser"))
import chromium
from chromium import wait_until
from moles import CODE, Moles, served

faults = []


def check_next_signal(moles, tab, pattern, situation):
    """From when it's sent, the tab plays what arrived and nothing else."""
    tab.run("ears.forget()")
    arrived = moles.signal(pattern)
    wait_until("the signal", lambda: tab.run("document.title") == "Your pick!")

    # By the sound's own clock, this is time enough for any four notes.
    end = tab.run("ears.time()") + 3
    wait_until("the sound", lambda: tab.run("ears.time()") > end)
    heard = tab.run("ears.heard()")
    if heard != arrived:
        faults.append(f"{situation}: {arrived!r} arrived, and Bo heard {heard!r}")


def wait_for_turn(tab, number):
    tab.wait_for(f".history li:nth-child({number - 1})")


def reload_during_a_signal(moles, tab):
    moles.begin_with(CODE["left"], arrives_as=CODE["left"])
    tab.visit(moles.address)
    wait_until("a sound to be refused", lambda: tab.run("ears.isBlocked()"))
    tab.press("Pick Hold")
    moles.pick("hold", moles.ann)
    wait_for_turn(tab, 2)
    check_next_signal(moles, tab, "long short short short", "after a reload")
    moles.call_off()


with chromium.started() as browser, served() as printed:
    moles = Moles(printed)
    tab = chromium.Tab(browser, moles.bo, "ears.js")
    tab.visit("/")
    tab.press("Sound")
    wait_until("the two notes that say it's on", lambda: tab.run("ears.heard()") == "short long")
    reload_during_a_signal(moles, tab)

sys.exit("\n".join(faults) or None)
