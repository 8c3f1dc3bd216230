{"employer":"acme","batch":"april","employees":[{"id":"bob","week_starts":"monday","rates":{"2026-01-01":20},"overtime":{"2026-01-01":{"weekly_after":40,"multiplier":1.5}},"hours":{"2026-03-30":10,"2026-03-31":10,"2026-04-01":10,"2026-04-02":10,"2026-04-03":10,"2026-04-06":0,"2026-04-13":0,"2026-04-20":0,"2026-04-27":0},"payslips":[{"from":"2026-04-01","to":"2026-04-30","paid":[600]}]}]}
