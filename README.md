# totals
Fills in the blanks in a hierarchy where children add up to their parent, giving exact values or
tight ranges and isolating contradictions.
