{"employer":"acme","batch":"march","employees":[{"id":"ann","week_starts":"monday","rates":{"2026-01-01":20,"2026-03-03":21.5},"overtime":{"2026-01-01":{"daily_after":8,"weekly_after":40,"multiplier":1.5}},"hours":{"2026-03-02":8,"2026-03-03":10},"paid":{"2026-03-02":[380,5.25]}}]}
