worker,rule,shifts_over,shifts_up_to,signed
Ben,first meal,300,360,2026-12-01
