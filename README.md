# Fair Shares of Airtime

A UDP relay that shares a wireless tower by transmission time. SPEC.md has the brief.
