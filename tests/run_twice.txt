worksheet 1 g0d1zrcE+oJ8eKiPZEVtb2RlbMH/CYOoj7+Y5ugAgrQW2F0ARXRyYWluA0RsaXN0wf8Jg6iPv5jm6ACCtBbYXQJHc2NyYXRjaOAAZkV0cmFpboLGDW5WQTGI9lROhUSfeaDyqUCx0dc74mFEbGlzdMBC2wCCtBbYXQBFdHJhaW6DMROM133aYUVtb2RlbGFEbGlzdGAAgzETHNSM12JFbW9kZWzB/wmDqI+/mOboAIK0FthdAEV0cmFpbgNhRGxpc3RiRGxpc3TB/wmDqI+/mOboAIK0FthdAkdzY3JhdGNo4MBMzEVjaGFydILGDW5WQTGI9lROhUSfeaDyqUCx0dc74mDAQtsAgrQW2F0BRWNoYXJ0gzETjNd92mBhRW1vZGVsYACDMRMc1IzXYGBiRW1vZGVswf8Jg6iPv5jm6ACCtBbYXQBFdHJhaW4DwEzMR3NjcmF0Y2iCxg1uVkExiPZUToVEn3mg8qlAsdHXO+JgwELbAIK0FthdAkdzY3JhdGNogzETjNd92mFEbGlzdGBhRGxpc3QAgzETHNSM12JEbGlzdMH/CYOoj7+Y5ugAgrQW2F0CR3NjcmF0Y2jgYGDATMwD5be59f09.
