worksheet 1 g0d1zrcE+oJ8eKiPakFnwf8Jg6iPv5jm6AGCtBbYXQBEZ29uZQNBeMH/CYOoj7+Y5ugBgrQW2F0CQWLgQXnB/wmDqI+/mOboAYK0FthdAkFiAkFvwUovI0F6wf8Jg6iPv5jm6AGCtBbYXQVBZQUBakFhgsYNblZBMYj2VE6FRJ95oPKpQLHR1zviYUF1wELbAIK0FthdAUFhgzETjNd92mFBeGFBdWAAgzETHNSM12JBeMH/CYOoj7+Y5ugBgrQW2F0BQWEBYUF1YkF1wFLLwEzMQWKCxg1uVkEyiPZUToVEn3mg8qlAsdHXO+JgwELbAIK0FthdAkFigzETjNd92mJBeUF4YUF4YUF4AIMxExzUjNdkQXnB/wmDqI+/mOboAYK0FthdAkFiAkF4wf8Jg6iPv5jm6AGCtBbYXQJBYuBgYkF4wf8Jg6iPv5jm6AGCtBbYXQFBYQHATMxBY4LGDW5WQTOI9lROhUSfeaDyqUCx0dc74mDAQtsAgrQW2F0DQWODMROM133aYGJBZ0FvYACDMRMc1IzXYGBkQWfB/wmDqI+/mOboAYK0FthdAERnb25lA0FvwUovI8BMzEFkgsYNblZBNIj2VE6FRJ95oPKpQLHR1zviYMC5dACCtBbYXQRBZIMxE4zXfdphQXdhQXhgAIMxExzUjNdgYGDAcE1BZYLGDW5WQTWI9lROhUSfeaDyqUCx0dc74mDAGC8BgrQW2F0FQWWDMROM133aYUF6YUF5YAGDMRMc1IzXYkF6wf8Jg6iPv5jm6AGCtBbYXQVBZQVgYMBwTQY=cc9f5f07.
