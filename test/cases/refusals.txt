# A refusal prints no summary.

# The follow-up would repeat the first batch's runs.
$ bugloc lookup.asm --runs 5000 --seed 3 --follow-up 100 --follow-up-seed 3
stderr: bugloc: --follow-up-seed would repeat runs of --seed 3 (see --help)
[exit 2]

# A mistake in the program comes before a watched line that has no site.
$ bugloc typo.asm --follow-up 100 --watch 1
stderr: bugloc: line 3: there is no label named 'dnoe'
[exit 1]
