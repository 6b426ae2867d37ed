{"last_played":12,"moves":[
  [1,[
    {"offer":{"to":0,"swap":{"give":{"counts":[1,0,0,0,0]},"get":{"counts":[0,0,0,2,0]}}}},
    {"offer":{"to":0,"swap":{"give":{"counts":[1,0,0,0,0]},"get":{"counts":[0,0,0,3,0]}}}},
    {"offer":{"to":0,"swap":{"give":{"counts":[1,0,0,0,0]},"get":{"counts":[0,0,0,4,0]}}}},
    {"offer":{"to":0,"swap":{"give":{"counts":[1,0,0,0,0]},"get":{"counts":[0,0,0,5,0]}}}},
    {"offer":{"to":0,"swap":{"give":{"counts":[1,0,0,0,0]},"get":{"counts":[0,0,0,6,0]}}}},
    {"offer":{"to":0,"swap":{"give":{"counts":[1,0,0,0,0]},"get":{"counts":[0,0,0,7,0]}}}},
    {"offer":{"to":0,"swap":{"give":{"counts":[1,0,0,0,0]},"get":{"counts":[0,0,0,8,0]}}}},
    {"offer":{"to":0,"swap":{"give":{"counts":[1,0,0,0,0]},"get":{"counts":[0,0,0,9,0]}}}},
    {"offer":{"to":0,"swap":{"give":{"counts":[1,0,0,0,0]},"get":{"counts":[0,0,0,10,0]}}}},
    {"offer":{"to":0,"swap":{"give":{"counts":[1,0,0,0,0]},"get":{"counts":[0,0,0,11,0]}}}},
    {"offer":{"to":0,"swap":{"give":{"counts":[1,0,0,0,0]},"get":{"counts":[0,0,0,12,0]}}}},
    {"offer":{"to":1,"swap":{"give":{"counts":[4,0,0,0,0]},"get":{"counts":[0,0,8,0,0]}}}},
    {"offer":{"to":0,"swap":{"give":{"counts":[0,0,5,0,0]},"get":{"counts":[0,0,0,10,0]}}}}
  ]],
  [2,[
    "give_up",
    "next_day",
    {"offer":{"to":1,"swap":{"give":{"counts":[6,0,0,0,0]},"get":{"counts":[0,0,0,9,0]}}}},
    {"offer":{"to":0,"swap":{"give":{"counts":[0,0,0,6,0]},"get":{"counts":[0,0,8,0,0]}}}}
  ]],
  [3,[
    {"offer":{"to":2,"swap":{"give":{"counts":[5,0,0,0,0]},"get":{"counts":[0,0,0,10,0]}}}},
    {"offer":{"to":0,"swap":{"give":{"counts":[0,0,0,6,0]},"get":{"counts":[0,8,0,0,0]}}}},
    {"offer":{"to":1,"swap":{"give":{"counts":[0,4,0,0,0]},"get":{"counts":[7,0,0,0,0]}}}}
  ]],
  [4,[
    {"offer":{"to":0,"swap":{"give":{"counts":[5,0,0,0,0]},"get":{"counts":[0,9,0,0,0]}}}},
    {"offer":{"to":1,"swap":{"give":{"counts":[0,4,0,0,0]},"get":{"counts":[0,0,0,0,8]}}}},
    {"offer":{"to":2,"swap":{"give":{"counts":[0,0,0,0,4]},"get":{"counts":[6,0,0,0,0]}}}}
  ]],
  [5,[
    {"offer":{"to":1,"swap":{"give":{"counts":[4,0,0,0,0]},"get":{"counts":[0,0,8,0,0]}}}},
    {"offer":{"to":0,"swap":{"give":{"counts":[0,0,4,0,0]},"get":{"counts":[0,0,0,6,0]}}}},
    {"offer":{"to":2,"swap":{"give":{"counts":[0,0,0,2,0]},"get":{"counts":[0,0,0,0,3]}}}}
  ]],
  [6,[
    {"offer":{"to":0,"swap":{"give":{"counts":[6,0,0,0,0]},"get":{"counts":[0,0,0,11,0]}}}},
    {"offer":{"to":1,"swap":{"give":{"counts":[0,0,0,4,0]},"get":{"counts":[0,0,0,0,9]}}}},
    {"offer":{"to":2,"swap":{"give":{"counts":[0,0,0,0,4]},"get":{"counts":[0,0,11,0,0]}}}}
  ]],
  [7,[
    {"offer":{"to":0,"swap":{"give":{"counts":[4,0,0,0,0]},"get":{"counts":[0,8,0,0,0]}}}},
    {"offer":{"to":1,"swap":{"give":{"counts":[0,4,0,0,0]},"get":{"counts":[0,0,8,0,0]}}}},
    {"offer":{"to":3,"swap":{"give":{"counts":[0,0,5,0,0]},"get":{"counts":[0,0,0,10,0]}}}},
    {"offer":{"to":2,"swap":{"give":{"counts":[0,0,0,6,0]},"get":{"counts":[11,0,0,0,0]}}}}
  ]],
  [8,[
    {"offer":{"to":1,"swap":{"give":{"counts":[5,0,0,0,0]},"get":{"counts":[0,0,0,0,10]}}}},
    {"offer":{"to":0,"swap":{"give":{"counts":[0,0,0,0,7]},"get":{"counts":[0,0,0,9,0]}}}},
    {"offer":{"to":2,"swap":{"give":{"counts":[0,0,0,4,0]},"get":{"counts":[0,9,0,0,0]}}}},
    {"offer":{"to":3,"swap":{"give":{"counts":[0,5,0,0,0]},"get":{"counts":[6,0,0,0,0]}}}}
  ]],
  [9,[
    {"offer":{"to":0,"swap":{"give":{"counts":[3,0,0,0,0]},"get":{"counts":[0,0,0,8,0]}}}},
    {"offer":{"to":2,"swap":{"give":{"counts":[0,0,0,5,0]},"get":{"counts":[0,7,0,0,0]}}}},
    {"offer":{"to":3,"swap":{"give":{"counts":[0,4,0,0,0]},"get":{"counts":[0,0,0,0,6]}}}},
    {"offer":{"to":1,"swap":{"give":{"counts":[0,0,0,0,2]},"get":{"counts":[0,0,3,0,0]}}}}
  ]],
  [10,[
    {"offer":{"to":0,"swap":{"give":{"counts":[4,0,0,0,0]},"get":{"counts":[0,0,0,0,10]}}}},
    {"offer":{"to":3,"swap":{"give":{"counts":[0,0,0,0,6]},"get":{"counts":[0,0,0,9,0]}}}},
    {"offer":{"to":1,"swap":{"give":{"counts":[0,0,0,5,0]},"get":{"counts":[0,0,7,0,0]}}}},
    {"offer":{"to":2,"swap":{"give":{"counts":[0,0,3,0,0]},"get":{"counts":[0,5,0,0,0]}}}}
  ]],
  [11,[
    {"offer":{"to":3,"swap":{"give":{"counts":[4,0,0,0,0]},"get":{"counts":[0,11,0,0,0]}}}},
    {"offer":{"to":0,"swap":{"give":{"counts":[0,6,0,0,0]},"get":{"counts":[0,0,0,11,0]}}}},
    {"offer":{"to":1,"swap":{"give":{"counts":[0,0,0,5,0]},"get":{"counts":[0,0,8,0,0]}}}},
    {"offer":{"to":2,"swap":{"give":{"counts":[0,0,4,0,0]},"get":{"counts":[0,0,0,0,5]}}}},
    {"offer":{"to":4,"swap":{"give":{"counts":[0,0,0,0,3]},"get":{"counts":[5,0,0,0,0]}}}}
  ]],
  [12,[
    {"offer":{"to":3,"swap":{"give":{"counts":[8,0,0,0,0]},"get":{"counts":[0,1,0,0,0]}}}},
    {"offer":{"to":3,"swap":{"give":{"counts":[1,0,0,0,0]},"get":{"counts":[0,1,0,0,0]}}}},
    "next_day",
    {"offer":{"to":3,"swap":{"give":{"counts":[3,0,0,0,0]},"get":{"counts":[0,8,0,0,0]}}}},
    {"offer":{"to":0,"swap":{"give":{"counts":[0,6,0,0,0]},"get":{"counts":[0,0,9,0,0]}}}},
    {"offer":{"to":4,"swap":{"give":{"counts":[0,0,6,0,0]},"get":{"counts":[0,0,0,0,11]}}}},
    {"offer":{"to":2,"swap":{"give":{"counts":[0,0,0,0,3]},"get":{"counts":[0,0,0,9,0]}}}},
    {"offer":{"to":1,"swap":{"give":{"counts":[0,0,0,5,0]},"get":{"counts":[10,0,0,0,0]}}}}
  ]],
  [999,[
    "give_up"
  ]]
]}
