# Rosa's radio drops at the alp on day 1, and Ben stands in for her on day 2.
farms alp larch village
carriers rosa ben
rate 100

day 1
  send photos from alp to village routine size 12000
  send vet from alp to village urgent text The brown cow is calving. Please come.
  round rosa
    pass alp 90s drop 40s
    pass village 20s

day 2
  send forms from village to larch routine size 5000
  round ben
    pass alp 60s
    pass village 120s
    pass larch 60s

day 3
  round rosa
    pass alp 60s drop 10s
