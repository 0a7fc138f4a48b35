
1390559551 4658 23 2 2199
