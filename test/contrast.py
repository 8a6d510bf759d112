#!/usr/bin/env -S python3 -B
"""Plays a turn with forced colors, as under a high-contrast theme, and reads the screens' pixels."""
import os
import sys

sys.path.insert(0, os.path.join(os.path.dirname(__file__), "browser"))
import chromium
from moles import CODE, Moles, served

WHOLE_CODE = " ".join(CODE.values())
faults = []


def expect(tab, question, answer):
    for theme in ["light", "dark"]:
        look(tab, theme)
        found = tab.run(f"seen.{question}")
        if found != answer:
            faults.append(f"{theme}: {question} is {found!r}, and not {answer!r}")


def look(tab, theme):
    media = {"forced-colors": "active", "prefers-color-scheme": theme, "prefers-reduced-motion": "reduce"}
    tab.call("Emulation.setEmulatedMedia", features=[{"name": k, "value": v} for k, v in media.items()])
    tab.run("document.body.offsetTop, document.getAnimations().forEach(it => it.cancel())")
    tab.run(f"look('{tab.call('Page.captureScreenshot', optimizeForSpeed=True)['data']}')")


with chromium.started() as browser, served() as printed:
    moles = Moles(printed)
    ann, bo, cy = (chromium.Tab(browser, it, "eyes.js") for it in [moles.ann, moles.bo, moles.cy])

    ann.visit(moles.address)
    expect(ann, "tugs('.board')", WHOLE_CODE)
    expect(ann, "unreadable('.choice')", [])
    expect(ann, "standOut('.choice[aria-pressed=true]')", [True, True])

    moles.begin()
    cy.visit(moles.address)
    cy.press("Short")
    cy.press("Long")
    cy.wait_for(".slots .long")
    expect(cy, "tugs('.slots')", "short long")
    moles.call_off()

    moles.begin_with(CODE["hold"], arrives_as="short long long short")
    bo.visit(moles.address)
    bo.press("Pick Hold")
    bo.wait_for(".option[aria-pressed=true]")
    expect(bo, "tugs('.arrival')", "short long long short")
    expect(bo, "tugs('.options').replaceAll('hollow-', '')", WHOLE_CODE)
    expect(bo, "standOut('.option[aria-pressed=true]')", [True])

    moles.pick("hold", moles.ann)
    number = moles.turn()["descent"]
    moles.call_off()
    ann.visit(f"{moles.address}/descents/{number}")
    expect(ann, "tugs('.turns tbody')", "short long long long short long long hollow-short")

sys.exit("\n".join(faults) or None)
