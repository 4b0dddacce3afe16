# The Gap in the Chalk

A hidden-traitor game for five to eight players, served over TCP to any line-by-line client.
