# billcheck

Reprices a subscriber's usage records against their plan and add-ons. SPEC.md has the brief.
