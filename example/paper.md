# Faster Scans on Ordinary Computers

## Abstract

Magnetic resonance imaging (MRI) is slow. We speed MRI up with a convolutional
neural network (CNN).

## Introduction

Most hospitals have a waiting list for MRI.
Magnetic resonance imaging (MRI) keeps several central processing units (CPUs)
busy, and each CPU's cache is too small for an MRI volume.
We use machine learning (ML) instead, as `FAST_SCAN` in [our code](https://example.org/SDK).

![](speed.png)

**Figure 1.** Scans per hour on one CPU.

The ML model was fitted by maximum likelihood (ML).
