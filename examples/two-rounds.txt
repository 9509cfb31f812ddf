# Rosa and Ida never pass the same farm, so mail between their rounds goes by way of the office.
farms alp larch mill
carriers rosa ida
depots office
serves rosa alp larch
serves ida mill

day 1
  send vet from alp to mill urgent text The brown cow is calving.
  send photos from larch to mill routine size 3000
  round rosa
    pass alp 60s
    pass larch 60s
    pass office 60s drop 23s
  round ida
    pass office 15s
    pass mill 10s
    pass office 2s
