# Liffey Park, a made-up site with three halls and two carrier entrances.
# The chances are for one year.
#
#   gate-north ---- vault-1 ---- hall-a ---- hall-b
#        |             |            |           |
#     vault-2 ----- vault-3 ---- vault-4 ---- hall-c
#                      |                        |
#                  gate-south -------------- vault-5

keep  hall-a hall-b hall-c gate-north gate-south
place vault-1 vault-2 vault-3 vault-4 vault-5

#    name          from        to          chance of a cut
duct north-drive   gate-north  vault-1     2%
duct west-fence    gate-north  vault-2     3%
duct car-park      vault-2     vault-3     1.5%
duct spine         vault-1     vault-3     0.5%
duct a-feed        vault-1     hall-a      0.4%
duct a-yard        hall-a      vault-4     0.4%
duct a-b-link      hall-a      hall-b      0.2%
duct b-c-link      hall-b      hall-c      0.2%
duct culvert       vault-3     vault-4     1%
duct c-feed        vault-4     hall-c      0.4%
duct south-drive   vault-3     gate-south  2%
duct canal-bank    gate-south  vault-5     4%
duct substation    vault-5     hall-c      1%

#      name          from        to          chance  cost in euros
trench perimeter     gate-north  gate-south  2%      140000
trench north-spur    gate-north  hall-b      1%      72000
trench south-spur    gate-south  vault-4     1%      58000
trench second-drive  gate-north  vault-1     2%      31000
trench b-yard        hall-b      vault-4     0.4%    18500

budget 75000
