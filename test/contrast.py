#!/usr/bin/env -S python3 -B
"""Plays with forced colors, as under a high-contrast theme, and reads the screens' pixels."""
import os
import sys

sys.path.insert(0, os.path.join(os.path.dirname(__file__), "browser"))
import chromium
from moles import CODE, Moles, served

WHOLE_CODE = " ".join(CODE.values())
faults = []


def expect(tab, question, answer):
    for theme in ["light", "dark"]:
        look(tab, theme)
        found = tab.run(f"seen.{question}")
        if found != answer:
            faults.append(f"{theme}: {question} is {found!r}, and not {answer!r}")


def look(tab, theme):
    media = {"forced-colors": "active", "prefers-color-scheme": theme, "prefers-reduced-motion": "reduce"}
    tab.call("Emulation.setEmulatedMedia", features=[{"name": k, "value": v} for k, v in media.items()])
    tab.run("document.body.offsetTop, document.getAnimations().forEach(it => it.cancel())")
    tab.run(f"look('{tab.call('Page.captureScreenshot', optimizeForSpeed=True)['data']}')")


def one_turn(moles, ann, bo, cy):
    ann.visit(moles.address)
    expect(ann, "tugs('.board')", WHOLE_CODE)
    expect(ann, "unreadable('.choice')", [])
    expect(ann, "standOut('.choice[aria-pressed=true]')", [True, True])

    moles.begin()
    cy.visit(moles.address)
    cy.press("Short")
    cy.press("Long")
    cy.wait_for(".slots .long")
    expect(cy, "tugs('.slots')", "short long")
    moles.call_off()

    moles.begin_with(CODE["hold"], arrives_as="short long long short")
    bo.visit(moles.address)
    bo.press("Pick Hold")
    bo.wait_for(".option[aria-pressed=true]")
    expect(bo, "tugs('.arrival')", "short long long short")
    expect(bo, "tugs('.options').replaceAll('hollow-', '')", WHOLE_CODE)
    expect(bo, "standOut('.option[aria-pressed=true]')", [True])

    moles.pick("hold", moles.ann)
    number = moles.turn()["descent"]
    moles.call_off()
    ann.visit(f"{moles.address}/descents/{number}")
    expect(ann, "tugs('.turns tbody')", "short long long long short long long hollow-short")


def check_all_of(tab, within="main"):
    expect(tab, f"faults('{within}')", [])


def every_screen(moles, ann, bo, cy):
    """Every tug looks as it's meant to, every word can be read, and every choice stands out."""
    # These give the logbook a second page.
    while len(moles.send(moles.ann, "logbook/list")) <= 25:
        moles.begin()
        moles.call_off()
    moles.send(moles.ann, "expeditions/start")
    for person in [moles.ann, moles.bo]:
        moles.send(person, "talk/say", words="If in doubt, hold")

    # The host's camp has buttons that the others can only read.
    for tab in [ann, bo]:
        tab.visit(moles.address)
        tab.wait_for(".remark")
        tab.run("document.querySelector('details').open = true")
        check_all_of(tab)

    ann.press("Sound")
    ann.wait_for("header [aria-pressed=true]")
    check_all_of(ann, ".shell > header")
    ann.press("How to play")
    ann.wait_for("dialog[open]")
    check_all_of(ann, "dialog[open]")

    moles.begin()
    for _ in range(3):
        moles.signal(CODE["left"])
        moles.pick("left")

    for tab in [bo, cy]:
        tab.visit(moles.address)
    cy.press("Short")
    cy.wait_for(".slots .short")
    check_all_of(cy)
    cy.press("Signal Hold")
    cy.wait_for(".code [aria-pressed=true]")
    for tab in [bo, cy]:
        check_all_of(tab)

    moles.signal(CODE["hold"])
    bo.press("Pick Lower")
    bo.wait_for(".option[aria-pressed=true]")
    cy.wait_for(".waiting")
    for tab in [bo, cy]:
        check_all_of(tab)

    moles.call_off()
    bo.wait_for(".turns")
    bo.run("""const replay = document.querySelector('[type=range]')
        replay.stepDown()
        replay.dispatchEvent(new Event('input', { bubbles: true }))""")
    bo.wait_for(".current")
    check_all_of(bo)
    bo.visit("/")
    check_all_of(bo)


with chromium.started() as browser, served() as printed:
    moles = Moles(printed)
    tabs = [chromium.Tab(browser, it, "eyes.js") for it in [moles.ann, moles.bo, moles.cy]]
    one_turn(moles, *tabs)
    every_screen(moles, *tabs)

sys.exit("\n".join(faults) or None)
