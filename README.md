# Café wait time planner

Simulates thousands of café days, to show how long customers would wait under each staffing plan.
